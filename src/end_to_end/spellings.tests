// Other ways to type a name or a bib, which a person would read as the same.
import sim

// Zero-width spaces and joiners, a byte-order mark, a soft hyphen, direction marks, controls and so
// on. NUL isn't here, since an argument can't have one.
pub const invisibles: List<Text> = [
  "\u{200b}",
  "\u{200d}",
  "\u{2060}",
  "\u{feff}",
  "\u{ad}",
  "\u{200e}",
  "\u{202c}",
  "\u{fe0f}",
  "\u{1}",
  "\u{1f}",
  "\u{7f}",
  "\u{9f}",
  "\u{2800}",
  "\u{fffc}",
]

fn any_padding() -> Text {
  List.filled_by(Sim.below(3), _ => sim.one_of(invisibles + [" ", "\t", "\u{a0}"])).join("")
}

pub fn padded(text: Str) -> Text { "{any_padding()}{text}{any_padding()}" }

pub fn respelled(name: Str) -> Text {
  letters = sim.one_of([name.lower_ascii(), name.upper_ascii()]).char_list()
  padded(letters.map(letter => "{letter}").join(sim.one_of(invisibles + [""])))
}
