// A sketch of the call as one person gets it. Less detail is drawn coarser, and a lower rate moves
// more jerkily.
import extra/term_ui as ui
import extra/tui { Frame, Run, Style, display_width }
import ./costs { Costs, StreamCosts }
import ./levels { Level }
import ./quality { Call, Count, Feed, Stream }
import ./sheet
import ./words

// The sketch has three ways to draw a detail or a rate, however many levels there are.
type Grade = high | medium | low

// A feed as it's drawn.
data Look { count: Count, detail: Grade, rate: Grade }

fn look_of(costs: StreamCosts, feed: Feed) -> Look {
  Look {
    count: feed.count,
    detail: grade(feed.detail, costs.details.size),
    rate: grade(feed.rate, costs.rates.size),
  }
}

fn grade(level: Level, level_count: Size) -> Grade {
  claim if level == 0 { result is :high }
  claim if 0 < level == level_count - 1 { result is :low }

  if level == 0 { :high } else if level + 1 < level_count { :medium } else { :low }
}

pub proof fn a_lower_level_never_looks_better(higher: Level, lower: Level, level_count: Size) {
  require higher <= lower

  claim grade(lower, level_count) == grade(higher, level_count)
    or grade(lower, level_count) is :low
    or grade(higher, level_count) is :high
}

// The sketch moves once in each beat at the highest rate.
const beat = 125ms

table beats_per_frame(rate: Grade) -> Int {
  :high   => 1
  :medium => 3
  :low    => 9
}

// The `m` is where the mouth goes.
table face(detail: Grade) -> [Str; 6] {
  :high   => [
    `   .-"""-.   `,
    `  /  o o  \  `,
    ` (    ^    ) `,
    `  \   m   /  `,
    `  .'-----'.  `,
    ` /   \_/   \ `,
  ]
  :medium => [
    "   ▄▄▄▄▄▄▄   ",
    "  █  ▄ ▄  █  ",
    "  █       █  ",
    "  ▀▄  m  ▄▀  ",
    "  ▄▄█▀▀▀█▄▄  ",
    " ███████████ ",
  ]
  :low    => [
    "  ░░▒▒▒▒▒░░  ",
    "  ▒▒▓▓▒▓▓▒▒  ",
    "  ▒▒▒▒▒▒▒▒▒  ",
    "  ░░▒▒m▒▒░░  ",
    " ░░░░▒▒▒░░░░ ",
    " ▒▒▒▓▓▓▓▓▒▒▒ ",
  ]
}

table mouths(detail: Grade) -> [Str; 2] {
  :high   => ["-", "O"]
  :medium => ["▄", "█"]
  :low    => ["▒", "▓"]
}

table small_faces(detail: Grade) -> [Str; 2] {
  :high   => ["(o_o)", "(^_^)"]
  :medium => ["▐•▄•▌", "▐-▄-▌"]
  :low    => ["░▒▓▒░", "░▓▒▓░"]
}

// Each line of a slide is this wide.
const slide_columns = 23

table slide(detail: Grade) -> [Str; 5] {
  :high   => [
    "Plans for spring       ",
    "                      █",
    "• Ship the beta     ▄ █",
    "• Hire two more   ▂ █ █",
    "  (dates inside)  █ █ █",
  ]
  :medium => [
    "Plans for spring       ",
    "                      █",
    "• Ship the beta     ▄ █",
    "• Hire two more   ▄ █ █",
    "  ░░░░░░ ░░░░░░░  █ █ █",
  ]
  :low    => [
    "Plans for spring       ",
    "                     ░▓",
    "▒ ▒▒▒▒ ▒▒▒ ▒▒▒▒    ░▒▒▓",
    "▒ ▒▒▒▒ ▒▒▒ ▒▒▒▒  ░▒▒▓▓▓",
    "  ░░░░░░░░░░░░░  ▒▓▓▓▓▓",
  ]
}

table waveform(detail: Grade) -> Str {
  :high   => "▁▃▇▄█▂▅▁▂▆█▃▅▇▂▁▄▂▆▃"
  :medium => "▂▂▆▆▆▄▄▂▂▆▆▄▄▆▄▂▂▂▄▄"
  :low    => "▂▂▃▃▃▃▃▂▂▃▃▃▃▃▃▂▂▂▂▂"
}

// `full` is the meeting at full quality. A stream that it lacks has no tile.
pub fn show(costs: Costs, full: Call, call: Call) {
  // The timer's only job is to make the view run again.
  _ = ui.every("beat", beat)
  show_at(costs, full, call, ui.elapsed().ms() / beat.ms())
}

// The tiles, from left to right. The last has all the room that's left.
table Video  | stream: Stream | columns: Size? {
  screen     | :screen        | 27
  speaker    | :speaker       | 23
  thumbnails | :thumbnails    | none
}

// A tile's border takes this much of its title's row.
const border_columns = 4

fn show_at(costs: Costs, full: Call, call: Call, beats: Int) {
  ui.with_size(height: :fit, (columns, _) => {
    // What's received is said below the sketch if its tile's title has no room for it.
    var captions = List<Text>(), room: Int = columns
    ui.row(height: :fixed(8), () => {
      for video in Video.all {
        stream = video.stream
        if full.of(stream).count == 0 { continue }
        width = Size(min(room, video.columns else room))
        room -= width

        feed = call.of(stream)
        var title = "{words.stream_name(stream)} {words.feed(costs.of(stream), feed)}"
        if feed.count > 0 and display_width(title) + border_columns > width {
          title = words.stream_name(stream)
          captions.push(words.feed_in_full(costs, stream, feed))
        }

        tile(video, title, width, look_of(costs.of(stream), feed), beats)
      }

      if full.screen.count == 0 and full.speaker.count == 0 and full.thumbnails.count == 0 {
        ui.label("This meeting has no video.", style: sheet.muted)
      }
    })

    if full.voices.count > 0 { voices(costs.voices, call.voices, beats) }

    // At 80 by 24 there's no room for a blank line as well.
    if captions.is_empty() { ui.label("") }
    for caption in captions { ui.label(" {caption}") }
  })
}

fn tile(video: Video, title: Str, width: Size, look: Look, beats: Int) {
  if look.count > 0 {
    ui.panel(title, width: :fixed(width), () => ui.canvas((edit frame) => match video {
      :screen => draw_screen(edit frame, look, beats)
      :speaker => draw_speaker(edit frame, look, beats)
      :thumbnails => draw_thumbnails(edit frame, look, beats)
    }))
  } else {
    ui.panel("", width: :fixed(width), border_style: sheet.muted, () => {
      ui.spacer()
      ui.label(title, style: sheet.muted, align: :center)
      ui.spacer()
    })
  }
}

fn frame_number(look: Look, beats: Int) -> Int { beats / beats_per_frame(look.rate) }

// The beat on which the latest frame arrived.
fn last_arrival(look: Look, beats: Int) -> Int { beats - beats % beats_per_frame(look.rate) }

fn draw_screen(edit frame: Frame, look: Look, beats: Int) {
  lines = slide(look.detail)
  for row, line in lines { frame.put(0, row, line, Style { color: :cyan }) }

  // A pointer moves along below the slide, and starts again at its right edge.
  frame.put(last_arrival(look, beats) % slide_columns, lines.size, "▲", Style { color: :red })
}

fn draw_speaker(edit frame: Frame, look: Look, beats: Int) {
  mouth = mouths(look.detail)[frame_number(look, beats) % 2]
  for row, line in face(look.detail) {
    frame.put(4, row, line.replace("m", mouth), Style { color: :yellow })
  }
}

// Draws as many as there's room for. The tile's title or caption has their number.
fn draw_thumbnails(edit frame: Frame, look: Look, beats: Int) {
  colors: [tui.Color; 3] = [:green, :magenta, :blue]
  per_row = (frame.columns + 1) / 6
  for at in 0..min(Int(look.count), per_row * 3) {
    small_face = small_faces(look.detail)[(frame_number(look, beats) + at) / 2 % 2]
    frame.put(at % per_row * 6, at / per_row * 2, small_face, Style { color: colors[at % 3] })
  }
}

fn voices(costs: StreamCosts, feed: Feed, beats: Int) {
  if feed.count == 0 { return ui.label(" Silence", style: sheet.alarm) }
  look = look_of(costs, feed)
  wave = waveform(look.detail).char_list()
  var drawn = ""
  for at in 0..wave.size {
    drawn.push_char(wave[(at + last_arrival(look, beats)) % wave.size])
  }

  ui.styled_text(
    [
      Run { text: " {drawn}", style: Style { color: :green } },
      Run { text: "  {sound_words(costs, feed)}" },
    ],
    wraps: false,
  )
}

fn sound_words(costs: StreamCosts, feed: Feed) -> Text {
  count = Int(feed.count).with_noun("voice", "voices")
  "{count}, {costs.details[feed.detail]}, at {costs.rates[feed.rate]}"
}
