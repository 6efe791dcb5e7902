// A sketch of the call as one person gets it. Less detail is drawn coarser, and a lower rate moves
// more jerkily.
import extra/term_ui as ui
import extra/tui { Frame, Run, Style }
import ./quality { Call, Feed, Level, Stream }
import ./sheet
import ./words

// The sketch moves once in each beat at the highest rate.
const beat = 125ms

table beats_per_frame(rate: Level) -> Int {
  :high   => 1
  :medium => 3
  :low    => 9
}

// The `m` is where the mouth goes.
table face(detail: Level) -> [Str; 6] {
  :high   => [
    `   .-"""-.   `,
    `  /  o o  \  `,
    ` (    ^    ) `,
    `  \   m   /  `,
    `  .'-----'.  `,
    ` /   \_/   \ `,
  ]
  :medium => [
    "   ▄▄▄▄▄▄▄   ",
    "  █  ▄ ▄  █  ",
    "  █       █  ",
    "  ▀▄  m  ▄▀  ",
    "  ▄▄█▀▀▀█▄▄  ",
    " ███████████ ",
  ]
  :low    => [
    "  ░░▒▒▒▒▒░░  ",
    "  ▒▒▓▓▒▓▓▒▒  ",
    "  ▒▒▒▒▒▒▒▒▒  ",
    "  ░░▒▒m▒▒░░  ",
    " ░░░░▒▒▒░░░░ ",
    " ▒▒▒▓▓▓▓▓▒▒▒ ",
  ]
}

table mouths(detail: Level) -> [Str; 2] {
  :high   => ["-", "O"]
  :medium => ["▄", "█"]
  :low    => ["▒", "▓"]
}

table small_faces(detail: Level) -> [Str; 2] {
  :high   => ["(o_o)", "(^_^)"]
  :medium => ["▐•▄•▌", "▐-▄-▌"]
  :low    => ["░▒▓▒░", "░▓▒▓░"]
}

table slide(detail: Level) -> [Str; 5] {
  :high   => [
    "Plans for spring       ",
    "                      █",
    "• Ship the beta     ▄ █",
    "• Hire two more   ▂ █ █",
    "  (dates inside)  █ █ █",
  ]
  :medium => [
    "Plans for spring       ",
    "                      █",
    "• Ship the beta     ▄ █",
    "• Hire two more   ▄ █ █",
    "  ░░░░░░ ░░░░░░░  █ █ █",
  ]
  :low    => [
    "Plans for spring       ",
    "                     ░▓",
    "▒ ▒▒▒▒ ▒▒▒ ▒▒▒▒    ░▒▒▓",
    "▒ ▒▒▒▒ ▒▒▒ ▒▒▒▒  ░▒▒▓▓▓",
    "  ░░░░░░░░░░░░░  ▒▓▓▓▓▓",
  ]
}

table waveform(detail: Level) -> Str {
  :high   => "▁▃▇▄█▂▅▁▂▆█▃▅▇▂▁▄▂▆▃"
  :medium => "▂▂▆▆▆▄▄▂▂▆▆▄▄▆▄▂▂▂▄▄"
  :low    => "▂▂▃▃▃▃▃▂▂▃▃▃▃▃▃▂▂▂▂▂"
}

// `full` is the meeting at full quality. A stream that it lacks has no tile.
pub fn show(full: Call, call: Call) {
  // The timer's only job is to make the view run again.
  _ = ui.every("beat", beat)
  show_at(full, call, ui.elapsed().ms() / beat.ms())
}

fn show_at(full: Call, call: Call, beats: Int) {
  ui.row(height: :fixed(8), () => {
    tile(
      :screen,
      full,
      call,
      :fixed(27),
      (edit frame) => draw_screen(edit frame, call.screen, beats),
    )
    tile(
      :speaker,
      full,
      call,
      :fixed(23),
      (edit frame) => draw_speaker(edit frame, call.speaker, beats),
    )
    tile(
      :thumbnails,
      full,
      call,
      :fill,
      (edit frame) => draw_thumbnails(edit frame, call.thumbnails, beats),
    )
    if full.screen.count == 0 and full.speaker.count == 0 and full.thumbnails.count == 0 {
      ui.label("This meeting has no video.", style: sheet.muted)
    }
  })

  if full.voices.count > 0 { voices(call.voices, beats) }
}

fn tile(stream: Stream, full: Call, call: Call, width: ui.Length, draw: fn(edit Frame)) {
  if full.of(stream).count == 0 { return }
  if call.of(stream).count > 0 {
    ui.panel(
      "{words.stream_name(stream)} {words.feed(stream, call.of(stream))}",
      width: width,
      () => ui.canvas((edit frame) => draw(edit frame)),
    )
  } else {
    ui.panel("", width: width, border_style: sheet.muted, () => {
      ui.spacer()
      ui.label("{words.stream_name(stream)} off", style: sheet.muted, align: :center)
      ui.spacer()
    })
  }
}

fn frame_number(feed: Feed, beats: Int) -> Int { beats / beats_per_frame(feed.rate) }

// The beat on which the latest frame arrived.
fn last_arrival(feed: Feed, beats: Int) -> Int { beats - beats % beats_per_frame(feed.rate) }

fn draw_screen(edit frame: Frame, feed: Feed, beats: Int) {
  for row, line in slide(feed.detail) { frame.put(0, row, line, Style { color: :cyan }) }
  frame.put(last_arrival(feed, beats) % 23, 5, "▲", Style { color: :red })
}

fn draw_speaker(edit frame: Frame, feed: Feed, beats: Int) {
  mouth = mouths(feed.detail)[frame_number(feed, beats) % 2]
  for row, line in face(feed.detail) {
    frame.put(4, row, line.replace("m", mouth), Style { color: :yellow })
  }
}

// Draws as many as there's room for. The tile's title has their number.
fn draw_thumbnails(edit frame: Frame, feed: Feed, beats: Int) {
  colors: [tui.Color; 3] = [:green, :magenta, :blue]
  per_row = (frame.columns + 1) / 6
  for at in 0..min(Int(feed.count), per_row * 3) {
    small_face = small_faces(feed.detail)[(frame_number(feed, beats) + at) / 2 % 2]
    frame.put(at % per_row * 6, at / per_row * 2, small_face, Style { color: colors[at % 3] })
  }
}

fn voices(feed: Feed, beats: Int) {
  if feed.count == 0 { return ui.label(" Silence", style: sheet.alarm) }
  wave = waveform(feed.detail).char_list()
  var drawn = ""
  for at in 0..wave.size {
    drawn.push_char(wave[(at + last_arrival(feed, beats)) % wave.size])
  }

  ui.styled_text(
    [
      Run { text: " {drawn}", style: Style { color: :green } },
      Run { text: "  {sound_words(feed)}" },
    ],
    wraps: false,
  )
}

fn sound_words(feed: Feed) -> Text {
  delay = match feed.rate {
    :high => "no added delay"
    :medium => "a little delay"
    :low => "more delay"
  }

  count = Int(feed.count).with_noun("voice", "voices")
  "{count}, {words.detail_name(:voices, feed.detail)}, with {delay}"
}
