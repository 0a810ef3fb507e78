// The open drive decays between one run and the next.
import server/scenarios { CommandResult, main_host, run_command }
import ./crew { contents, on_vessel, refusal, run, start_dive }

with scenarios

const open_file = "bay/A/dive.open"

fn readings(first: Int, last: Int) -> Text {
  List.filled_by(last - first + 1, i => first + i).map(n => "{n} {n} reading cp {n}\n").join("")
}

type Decay = flipped | zeroed | cut

// Flips a bit of the byte at this offset, or loses all the bytes from there on.
fn decay(how: Decay, at: Int) {
  var file = contents(open_file)
  match how {
    :flipped => file[at] ^= 1
    :zeroed => for i in at..file.size { file[i] = 0 }
    :cut => file.truncate(at)
  }

  main_host().edit_disk(disk => disk.write_file(open_file, file))
}

fn offset_of(text: Str) -> Int {
  contents(open_file).find_bytes(text) else panic("the drive doesn't have {text}")
}

test "the loss of an open drive's last saved records is noticed, and named by distance" {
  on_vessel(() => {
    start_dive("A", 4000)
    _ = run("record bay", readings(1, 50))
    expect run("record bay", readings(51, 100)).ends_with("saved 100\n")
    decay(each(Decay.all), offset_of("51 51 "))

    damaged = contents(open_file)
    for command in ["record bay", "finish bay"] {
      expect run_command(command, readings(101, 101))
        == refusal("drive 1 (A) is damaged, so it's left as it is")
      expect contents(open_file) == damaged
    }

    stderr = """
      dive: drive 1 (A) is damaged: records are lost after record 50 at 50.000 m, up to record 100 at 100.000 m
      dive: drive 1 (A) isn't sealed, so the dive may go on after record 50 at 50.000 m

      """
    expect run_command("join bay/A")
      == CommandResult { exit_code: 1, stdout: readings(1, 50), stderr }
    expect run_command("read bay/A") == CommandResult {
      exit_code: 1,
      stdout: readings(1, 50).replace("\n", " => uncalibrated\n"),
      stderr,
    }
  })
}
