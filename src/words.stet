// How streams, qualities and steps are named for people.
import ./quality { Level, Step, Stream }

pub table stream_name(stream: Stream) -> Str {
  :voices     => "Voices"
  :speaker    => "Speaker"
  :thumbnails => "Thumbnails"
  :screen     => "Screen"
}

pub table detail_name(stream: Stream, level: Level) -> Str {
  :voices     | :high   => "rich"
  :voices     | :medium => "clear"
  :voices     | :low    => "muffled"
  :speaker    | :high   => "720p"
  :speaker    | :medium => "360p"
  :speaker    | :low    => "180p"
  :thumbnails | :high   => "270p"
  :thumbnails | :medium => "180p"
  :thumbnails | :low    => "90p"
  :screen     | :high   => "1080p"
  :screen     | :medium => "720p"
  :screen     | :low    => "540p"
}

// The rate of a voice is named by how much sound each packet holds. Longer packets add delay.
pub table rate_name(stream: Stream, level: Level) -> Str {
  :voices | :high   => "20 ms"
  :voices | :medium => "40 ms"
  :voices | :low    => "60 ms"
  :screen | :high   => "15 fps"
  :screen | :medium => "5 fps"
  :screen | :low    => "1 fps"
  _       | :high   => "30 fps"
  _       | :medium => "15 fps"
  _       | :low    => "7 fps"
}

pub fn step_name(step: Step) -> Text {
  change: Text = match step.cut {
    :detail(level) => "to {detail_name(step.stream, level)}"
    :rate(level) => "to {rate_name(step.stream, level)}"
    :keep(0) => "off"
    :keep(most) => "at most {most}"
  }

  "{stream_name(step.stream)} {change}"
}

expect step_name(Step { stream: :speaker, cut: :detail(:low) }) == "Speaker to 180p"
expect step_name(Step { stream: :screen, cut: :rate(:medium) }) == "Screen to 5 fps"
expect step_name(Step { stream: :thumbnails, cut: :keep(4) }) == "Thumbnails at most 4"
expect step_name(Step { stream: :voices, cut: :keep(0) }) == "Voices off"
