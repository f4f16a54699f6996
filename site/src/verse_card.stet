// A verse, set as it would be on a greeting card.
import icons { Icon }
import unicode
import ../../share/occasion { Occasion }

pub view VerseCard(title: Str, occasion: Occasion, text: Str, writer: Str = "") {
  live lines = lines_to_show(text)

  <figure class="verse-card for-{occasion.name}">
    <p class="occasion"><Icon name={icon_for(occasion)}/>{occasion.label}</p>
    <h2>{title}</h2>
    <blockquote class.indented={@lines.any(line => not line.indent.is_empty())}>
      for i, line in @lines key i {
        {line.indent}<span>{line.words}</span>"\n"
      }
    </blockquote>
    if not writer.is_empty() { <figcaption>"by {writer}"</figcaption> }
  </figure>
}

data Line { indent: Text, words: Text }

// Spaces at a line's end can't be seen, and would push it off center. Without them, a blank line
// has no indent.
fn Line.new(line: Str) -> Line {
  (shown, _) = unicode.split_suffix_where(line, c => c.is_space())
  (indent, words) = unicode.split_prefix_where(shown, c => c.is_space())
  Line { indent, words }
}

// Leaves out the blank lines before and after the verse.
fn lines_to_show(text: Str) -> List<Line> {
  lines = text.lines().map(line => Line(line))
  first = lines.find_where(line => not line.words.is_empty()) else return []
  last = lines.find_last_where(line => not line.words.is_empty()) else first
  lines[first..=last]
}

// Stands for a verse in a table. `children` is its title, as a link or a button.
pub view VerseLabel(occasion: Occasion, text: Str, children: view()) {
  <div class="verse-label">
    <span class="stamp for-{occasion.name}" title={occasion.label}>
      <Icon name={icon_for(occasion)}/>
    </span>
    <div class="two-lines">children() <small>{text.trim().cut('\n').0}</small></div>
  </div>
}

table icon_for(occasion: Occasion) -> icons.Drawing {
  :birthday        => icons.cake
  :love            => icons.heart
  :wedding         => icons.gem
  :new_baby        => icons.baby
  :thank_you       => icons.flower_2
  :congratulations => icons.party_popper
  :get_well        => icons.sun
  :sympathy        => icons.leaf
  :holidays        => icons.snowflake
  :just_because    => icons.sparkles
}
