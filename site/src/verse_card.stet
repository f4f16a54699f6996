// A verse, set as it would be on a greeting card.
import icons { Icon }
import unicode
import ../../share/occasion { Occasion }

pub view VerseCard(title: Str, occasion: Occasion, text: Str, writer: Str = "") {
  live lines = text.trim().lines().map(line => Line(line))

  <figure class="verse-card for-{occasion.name}">
    <p class="occasion"><Icon name={icon_for(occasion)}/>{occasion.label}</p>
    <h2>{title}</h2>
    <blockquote>
      for i, line in @lines key i {
        if i > 0 { "\n" }
        {line.indent}<span>{line.words}</span>
      }
    </blockquote>
    if not writer.is_empty() { <figcaption>"by {writer}"</figcaption> }
  </figure>
}

data Line { indent: Text, words: Text }

fn Line.new(line: Str) -> Line {
  (indent, words) = unicode.split_prefix_where(line, c => c.is_space())
  Line { indent, words }
}

// Stands for a verse in a table. `children` is its title, as a link or a button.
pub view VerseLabel(occasion: Occasion, text: Str, children: view()) {
  <div class="verse-label">
    <span class="stamp for-{occasion.name}" title={occasion.label}>
      <Icon name={icon_for(occasion)}/>
    </span>
    <div class="two-lines">children() <small>{text.trim().cut('\n').0}</small></div>
  </div>
}

table icon_for(occasion: Occasion) -> icons.Drawing {
  :birthday        => icons.cake
  :love            => icons.heart
  :wedding         => icons.gem
  :new_baby        => icons.baby
  :thank_you       => icons.flower_2
  :congratulations => icons.party_popper
  :get_well        => icons.sun
  :sympathy        => icons.leaf
  :holidays        => icons.snowflake
  :just_because    => icons.sparkles
}
