// Follows README.md's first session, key by key.
import server/scenarios { read_file }
import ../driver { down, right }
import ../fixtures { squeezed }
import ../main { on_a_machine }
import ./program { press, quit_with, screen, start }

const readme: [u8] = embed "../../README.md"

test "README.md's first session goes as it says" with scenarios {
  on_a_machine(() => {
    program = start()
    expect squeezed(screen(program)).contains("5 Thumbnails to 15 fps useless")
    press(program, "{down.repeat(5)}KKK", "2 Thumbnails to 15 fps")
    ladder = squeezed(screen(program))
    expect ladder.contains("2,744 = 3,496 5,600\n2 Thumbnails to 15 fps = 1,636 2,396")
    expect not ladder.contains("useless")

    press(program, "4{right}", "← Team →")
    expect screen(program).contains("The most is 899 kbit/s.")
    press(program, "6", "Dead air")
    expect squeezed(screen(program)).contains("Home Wi-Fi 101 5 ")
    press(program, " ", "pause")
    press(program, "s", "Saved")
    quit_with(program, "q")

    lines = squeezed(read_file("plan.json") else panic("nothing was saved"))
      .lines()
      .map(line => copy line)
    team = lines.find(`"meeting": "Team",`) else panic("Team has no thresholds")
    expect squeezed(readme.utf8_lossy()).contains(lines[team..team + 5].join("\n") + "\n")
  })
}
