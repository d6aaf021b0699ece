// Helpers that read the rates above a report's maps, and count what those should be.
import ../sheets { Drawn }

// Returns each caption of the short shot's maps, with the "affected/inspected" that's below it.
pub fn short_shot_captions(text: Str) -> Map<Text, Text> {
  section = text.split_text("\n== ").list()[1..].first_where(each => each.contains(". short shot"))
  lines = (section else panic("short shots recur")).lines()
  var captions = Map<Text, Text>()
  for at, line in lines {
    if not line.contains("/") { continue }
    above =
      lines[at - 1].split_text("  ").map(each => each.trim()).filter(each => not each.is_empty())
    for column, rate in line.words().filter(word => word.contains("/")) {
      captions[above[column]] = rate
    }
  }

  captions
}

pub fn short_shots(parts: [Drawn]) -> Int { parts.count(part => part.rows[0].starts_with("S")) }

pub fn caption_rate(parts: [Drawn]) -> Text { "{short_shots(parts)}/{parts.size}" }
