import server/scenarios { read_file_bytes, run_command }

test "the demo prints a report and saves three pictures" with scenarios {
  scenarios.run(main, autostart: false, () => {
    ran = run_command("{each(Sample.all).name} pictures --size 6 --step-limit 100")
    expect ran.exit_code == 0 and ran.stderr == ""
    expect ran.stdout.starts_with("Lane steps") and ran.stdout.contains("Stopped pixels")
    for name in ["image", "idle-by-pixel", "idle-by-patch"] {
      expect read_file_bytes("pictures/{name}.png") is some(file) and file[1..4] == "PNG".bytes
    }
  })
}

test "a picture with no pixels is refused" with scenarios {
  scenarios.run(main, autostart: false, () => {
    expect run_command("julia pictures --size 0").exit_code == 2
  })
}
