import server/scenarios {
  count_files_containing, read_file, read_file_bytes, run_command, write_file,
}

test "the demo prints a report and saves four pictures" with scenarios {
  scenarios.run(main, autostart: false, () => {
    ran = run_command("{each(Sample.all).name} pictures --size 6 --step-limit 100")
    expect ran.exit_code == 0 and ran.stderr == ""
    expect ran.stdout.starts_with("Lane steps") and ran.stdout.contains("Stopped pixels")
    for name in ["image", "idle-by-pixel", "idle-by-patch", "effort-by-patch"] {
      expect read_file_bytes("pictures/{name}.png") is some(file) and file[1..4] == "PNG".bytes
    }

    expect read_file_bytes("pictures/watched-effort.png") is none
    expect read_file_bytes("pictures/watched-idle.png") is none
  })
}

test "the demo saves a watched section's two maps" with scenarios {
  scenarios.run(main, autostart: false, () => {
    expect run_command("julia pictures --size 10 --step-limit 200 --watch loop").exit_code == 0

    frame = divergent.render(samples.julia(), 10, 10, Options { step_limit: 200, watch: "loop" })
    effort = frame.watched_effort() else panic("the sample has a loop")
    idle = frame.watched_idle() else panic("the sample has a loop")
    expect read_file_bytes("pictures/effort-by-patch.png") == frame.effort_by_patch().png()
    expect read_file_bytes("pictures/watched-effort.png") == effort.png()
    expect read_file_bytes("pictures/watched-idle.png") == idle.png() and idle != effort
  })
}

test "the patches' shape changes the report, and not the image" with scenarios {
  scenarios.run(main, autostart: false, () => {
    small = "--size 12 --step-limit 200"
    squares = run_command("mandelbrot squares {small}")
    rows = run_command("mandelbrot rows {small} --patch shape-32x1")

    options = Options { step_limit: 200, patch_shape: :shape_32x1 }
    expect rows.stdout == "{divergent.render(samples.mandelbrot(), 12, 12, options).report()}\n"
    expect squares.exit_code == 0 and squares.stdout != rows.stdout
    expect read_file_bytes("rows/image.png") == read_file_bytes("squares/image.png")
  })
}

test "a section that the sample lacks is refused, and nothing is saved" with scenarios {
  scenarios.run(main, autostart: false, () => {
    ran = run_command("julia pictures --size 6 --watch colour")
    expect ran.exit_code == 2 and ran.stdout == "" and ran.stderr.contains("colour")
    expect read_file_bytes("pictures/image.png") is none
  })
}

test "a picture with no pixels is refused" with scenarios {
  scenarios.run(main, autostart: false, () => {
    expect run_command("julia pictures --size 0").exit_code == 2
  })
}

const watched_maps: List<Text> = ["watched-effort.png", "watched-idle.png"]

// Returns what the folder has under each name that the demo saves, and then in notes.txt.
fn files_in(folder: Str) -> List<List<u8>?> {
  pictures = ["image.png", "idle-by-pixel.png", "idle-by-patch.png", "effort-by-patch.png"]
  names = pictures.map(name => Text(name)) + watched_maps + ["notes.txt"]
  names.map(name => read_file_bytes("{folder}/{name}"))
}

test "a run with no watch removes an earlier run's watched maps, and nothing else" with scenarios {
  scenarios.run(main, autostart: false, () => {
    small = "--size 6 --step-limit 100"
    for folder in ["shared", "alone"] { write_file("{folder}/notes.txt", "mine") }
    expect run_command("julia shared {small} --watch loop").exit_code == 0
    of_julia = files_in("shared")
    expect of_julia.all(file => file is not none)

    expect run_command("tree shared {small} --watch nothing").exit_code == 2
    expect files_in("shared") == of_julia

    expect run_command("tree alone {small}").exit_code == 0
    for _ in 0..2 {
      expect run_command("tree shared {small}").exit_code == 0
      expect files_in("shared").count(file => file is not none) == 5
      expect files_in("shared") == files_in("alone") and read_file("shared/notes.txt") == "mine"
    }
  })
}

type Run { sample: Sample, watch: Watched? }
type Watched = setup | color | unknown
type Runs = List<Run> where it.size <= 3

fn Run.into(self, folder: Str) -> Int {
  watch = if @watch is some(section) { " --watch {section.name}" } else { "" }
  run_command("{@sample.name} {folder} --size 3 --step-limit 60{watch}").exit_code
}

fn count_pictures() -> Int { count_files_containing("IHDR") }

test "whatever ran before, a folder has just what its last good run saves" (runs: Runs)
    with scenarios {
  scenarios.run(main, autostart: false, () => {
    var last_good = "none", elsewhere = 0
    for number, run in runs {
      exit_code = run.into("shared")
      expect exit_code == if run.watch == :unknown { 2 } else { 0 }
      if exit_code == 0 {
        last_good = "alone-{number}"
        before = count_pictures()
        expect run.into(last_good) == 0

        // Counting finds a picture that's left over under any name.
        saved = count_pictures() - before
        expect before == elsewhere + saved
        elsewhere += saved
      }

      expect files_in("shared") == files_in(last_good)
    }
  })
}
