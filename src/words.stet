// How streams, qualities and steps are named for people.
import unicode
import extra/tui
import ./findings { Band }
import ./plan { Meeting }
import ./quality { Feed, Level, Step, Stream }

pub table stream_name(stream: Stream) -> Str {
  :voices     => "Voices"
  :speaker    => "Speaker"
  :thumbnails => "Thumbnails"
  :screen     => "Screen"
}

pub table detail_name(stream: Stream, level: Level) -> Str {
  :voices     | :high   => "rich"
  :voices     | :medium => "clear"
  :voices     | :low    => "muffled"
  :speaker    | :high   => "720p"
  :speaker    | :medium => "360p"
  :speaker    | :low    => "180p"
  :thumbnails | :high   => "270p"
  :thumbnails | :medium => "180p"
  :thumbnails | :low    => "90p"
  :screen     | :high   => "1080p"
  :screen     | :medium => "720p"
  :screen     | :low    => "540p"
}

// The rate of a voice is named by how much sound each packet holds. Longer packets add delay.
pub table rate_name(stream: Stream, level: Level) -> Str {
  :voices | :high   => "20 ms"
  :voices | :medium => "40 ms"
  :voices | :low    => "60 ms"
  :screen | :high   => "15 fps"
  :screen | :medium => "5 fps"
  :screen | :low    => "1 fps"
  _       | :high   => "30 fps"
  _       | :medium => "15 fps"
  _       | :low    => "7 fps"
}

pub fn feed(stream: Stream, received: Feed) -> Text {
  quality = "{detail_name(stream, received.detail)} {rate_name(stream, received.rate)}"
  match received.count {
    0 => "off"
    1 => quality
    else => "{received.count}× {quality}"
  }
}

pub fn step_name(step: Step) -> Text {
  change: Text = match step.cut {
    :detail(level) => "to {detail_name(step.stream, level)}"
    :rate(level) => "to {rate_name(step.stream, level)}"
    :keep(0) => "off"
    :keep(most) => "at most {most}"
  }

  "{stream_name(step.stream)} {change}"
}

// A rung is named for the step that leads to it.
pub fn rung_name(steps: [Step], rung: Size) -> Text {
  if rung == 0 { "Full quality" } else { step_name(steps[rung - 1]) }
}

pub fn speed(kbps: Int) -> Text { "{kbps.with_commas()} kbit/s" }

pub fn speeds(band: Band) -> Text {
  ceiling = band.ceiling else return "{band.total.with_commas()} or more"
  "{band.total.with_commas()} to {(ceiling - 1).with_commas()}"
}

// Each meeting's name, cut to share a line with other things. If two might then be taken for each
// other, they're all numbered.
pub fn short_names(meetings: [Meeting]) -> List<Text> {
  names = meetings.map(meeting => tui.truncate(meeting.name, 16))
  if Set.of(names.map(name => letters_and_digits(name))).size == names.size { return names }
  List.filled_by(names.size, at => "{at + 1}. {names[at]}")
}

// The rest of a name can't be relied on to show, as with a space at its end or a control character.
fn letters_and_digits(name: Str) -> List<Char> {
  unicode.name_key(name).char_list().filter(c => unicode.is_letter(c) or unicode.is_digit(c))
}

// Points at what's selected, in a way that needs no color and doesn't change its width.
pub fn marked(text: Str, is_selected: Bool) -> Text {
  if is_selected { "▸{text}" } else { " {text}" }
}

expect step_name(Step { stream: :speaker, cut: :detail(:low) }) == "Speaker to 180p"
expect step_name(Step { stream: :screen, cut: :rate(:medium) }) == "Screen to 5 fps"
expect step_name(Step { stream: :thumbnails, cut: :keep(4) }) == "Thumbnails at most 4"
expect step_name(Step { stream: :voices, cut: :keep(0) }) == "Voices off"
