// A verse, set as it would be on a greeting card.
import icons { Icon }
import ../../share/occasion { Occasion }

pub view VerseCard(title: Str, occasion: Occasion, text: Str, writer: Str = "") {
  <figure class="verse-card for-{occasion.name}">
    <p class="occasion"><Icon name={icon_for(occasion)}/>{occasion.label}</p>
    <h2>{title}</h2>
    <blockquote>{text.trim()}</blockquote>
    if not writer.is_empty() { <figcaption>"by {writer}"</figcaption> }
  </figure>
}

// Stands for a verse in a list.
pub view OccasionStamp(occasion: Occasion) {
  <span class="stamp for-{occasion.name}" title={occasion.label}>
    <Icon name={icon_for(occasion)}/>
  </span>
}

table icon_for(occasion: Occasion) -> icons.Drawing {
  :birthday        => icons.cake
  :love            => icons.heart
  :wedding         => icons.gem
  :new_baby        => icons.baby
  :thank_you       => icons.flower_2
  :congratulations => icons.party_popper
  :get_well        => icons.sun
  :sympathy        => icons.leaf
  :holidays        => icons.snowflake
  :just_because    => icons.sparkles
}
