import file_details
import io
import system
import server/scenarios { CommandResult, main_host, read_file_bytes, run_command, write_file }
import ../samples { log_lines, noise }

const resume = "fetch published app app.partial"

// Writes the file, and has the demo write its list of chunks.
fn publish(contents: [u8], name: Str = "published") {
  write_file(name, contents)
  expect run_command("publish {name}") == CommandResult {}
}

// Spoils the server's file for 1,000 bytes at each of these offsets.
fn serve(wanted: [u8], holes: [Size]) {
  var served = copy wanted
  for at in holes { served[at..at + 1000].fill(0) }
  write_file("published", served)
}

// Publishes the file, and fails to fetch it from a server that has this much of it.
fn fetch_part(wanted: [u8], size: Size) {
  publish(wanted)
  write_file("published", wanted[..size])
  expect run_command("fetch published app").exit_code == 1
}

// Fails a fetch and a resume, and returns each name that they've used. "stale" can't be fetched.
fn leave_drafts() -> List<Text> {
  publish(noise(1, 100_000), "stale")
  write_file("stale", noise(1, 50_000))
  expect run_command("fetch stale app").exit_code == 1
  expect run_command("fetch stale app app.partial").exit_code == 1
  names_beside_app()
}

// Returns how many bytes a fetch that succeeds says that it fetched.
fn cost_of(command: Str) -> Int { cost_in(run_command(command)) }

fn cost_in(outcome: CommandResult) -> Int {
  expect outcome.exit_code == 0
  figure = outcome.stdout.lines().last()?.words().get(1) else panic("there's no summary")
  figure.replace(",", "").to_int() else panic("that isn't a number")
}

fn names_beside_app() -> List<Text> {
  main_host().run_function(() => io.list_names(".")).filter(name => name.starts_with("app."))
}

// Doesn't follow a symbolic link.
fn kind_and_mode(name: Str) -> (system.FileKind, Int) {
  path = system.any_path(name)
  found = main_host().run_function(() => file_details.metadata(path, follow: false))
    else panic("{name} is missing")
  (found.kind, found.mode)
}

type Link = symbolic | hard

fn Link.make(self, name: Str, at: Str) {
  (from, to) = (system.any_path(name), system.any_path(at))
  main_host().run_function(() => match self {
    :symbolic => file_details.make_symlink(from, to)
    :hard => file_details.make_hard_link(from, to)
  })
}

// Returns one of the paths that can lead to the file.
fn any_path_to(name: Str) -> Text {
  link =
    each(none, some(Link.symbolic), some(Link.hard)) else return each("{name}", "../here/{name}")
  link.make(name, "link")
  "link"
}

test "it updates a file in place from two old ones, with one request" with scenarios {
  scenarios.run(main, autostart: false, () => {
    (first, second) = (noise(1, 100_000), noise(2, 100_000))
    wanted = concat([first, "something new", second])
    write_file("app", first)
    write_file("other", second)
    publish(wanted)

    expect run_command("fetch published app app other")
      == CommandResult { stdout: "Range: bytes=91569-110358\nFetched 18,790 of 200,013 bytes.\n" }

    expect read_file_bytes("app") == wanted and read_file_bytes("app.partial") is none
  })
}

test "if the published file has changed, the old one is left as it was" with scenarios {
  scenarios.run(main, autostart: false, () => {
    write_file("app", "version 1")
    publish("version 2")
    write_file("published", "version 3")

    expect run_command("fetch published app app") == CommandResult {
      exit_code: 1,
      stdout: "Range: bytes=0-8\n".repeat(3),
      stderr: "error: the server sent no good copy of the 9 bytes at offset 0 within max_attempts\n",
    }

    expect read_file_bytes("app") == concat(["version 1"])
  })
}

test "a download that failed can be resumed from its partial output" with scenarios {
  scenarios.run(main, autostart: false, () => {
    wanted = concat([noise(1, 100_000), "something new", noise(2, 100_000)])
    publish(wanted)

    write_file("published", concat([wanted[..100_000], "SOMETHING NEW", wanted[100_013..]]))
    expect run_command("fetch published app").exit_code == 1

    // The hole is at 91569-110358.
    write_file("published", wanted)
    expect run_command("fetch published app app.partial")
      == CommandResult { stdout: "Range: bytes=91569-110358\nFetched 18,790 of 200,013 bytes.\n" }

    expect read_file_bytes("app") == wanted and read_file_bytes("app.partial") is none
  })
}

// The demo writes to some of these names itself.
test "it reuses each old file as it was at the start, whatever its name" with scenarios {
  name = each("other", "app", "./app", "app.partial", "./app.partial")
  scenarios.run(main, autostart: false, () => {
    (first, second) = (noise(1, 100_000), noise(2, 100_000))
    publish(concat([first, "something new", second]))

    write_file(name.trim_prefix("./"), first)
    write_file("second", second)
    expect run_command("fetch published app second {name}")
      == CommandResult { stdout: "Range: bytes=91569-110358\nFetched 18,790 of 200,013 bytes.\n" }

    expect read_file_bytes("app") == read_file_bytes("published")
  })
}

test "two fetches of one file at the same time both succeed" with scenarios {
  scenarios.run(main, autostart: false, () => {
    write_file("app", "version 1")
    publish("version 2")
    scenarios.check_concurrent("fetch published app app", "fetch published app app")
  })
}

test "a published file that has the draft's name is refused, and left as it was" with scenarios {
  (published, rest) =
    each(("x.partial", "x"), ("x.partial", "x x.partial"), ("./x.partial", "x"), ("link", "x"))
  scenarios.run(main, autostart: false, () => {
    wanted = noise(1, 1_000_000)
    write_file("x.partial", wanted)
    main_host().run_function(() => file_details.make_symlink("x.partial", "link"))
    expect run_command("publish {published}") == CommandResult {}

    refusal = run_command("fetch {published} {rest}")
    expect read_file_bytes("x.partial") == wanted and read_file_bytes("x") is none
    expect refusal == CommandResult {
      exit_code: 1,
      stderr: "error: can't fetch from {published}, since it's the draft x.partial\n",
    }

    expect run_command("fetch {published} y").exit_code == 0 and read_file_bytes("y") == wanted
  })
}

test "the published file can be the output" with scenarios {
  scenarios.run(main, autostart: false, () => {
    publish("version 1", "app")
    expect run_command("fetch app app").exit_code == 0
    expect read_file_bytes("app") == concat(["version 1"])
  })
}

test "no fetch changes the published file, whichever of its own names that has" with scenarios {
  scenarios.run(main, autostart: false, () => {
    name = each(leave_drafts())
    wanted = noise(2, 30_000)
    write_file(name, wanted)
    published = any_path_to(name)
    expect run_command("publish {published}") == CommandResult {}

    outcome = run_command("fetch {published} app {each("", "app.partial")}")
    expect read_file_bytes(name) == wanted
    expect read_file_bytes("app") == if outcome.exit_code == 0 { some(wanted) } else { none }
  })
}

test "nor does it change the published list of chunks" with scenarios {
  scenarios.run(main, autostart: false, () => {
    name = each(leave_drafts())
    wanted = noise(2, 30_000)
    write_file("published", wanted)
    write_file(name, Manifest.of(wanted).encode())
    each(Link.all).make(name, "published.chunks")

    _ = run_command("fetch published app {each("", "app.partial")}")
    expect read_file_bytes(name) == Manifest.of(wanted).encode()
  })
}

test "a resume whose write fails doesn't lose the earlier download" with scenarios {
  scenarios.run(main, autostart: false, () => {
    wanted = noise(1, 1_100_000)
    fetch_part(wanted, 1_050_000)

    write_file("published", wanted)
    main_host().edit_disk(disk => disk.max_file_size = 100_000)
    expect run_command(resume).exit_code == 1

    main_host().edit_disk(disk => disk.max_file_size = 1 << 30)
    expect cost_of(resume) < 100_000
    expect read_file_bytes("app") == wanted and names_beside_app() == ["app.lock"]
  })
}

test "however a resume ends, the same command finds all that was downloaded" with scenarios {
  wanted = if each(true, false) { noise(1, 200_000) } else { log_lines(900).join("").into_bytes() }
  (first_hole, last_hole) = (20_000, 170_000)
  never_sent = Manifest.of(wanted).chunks
    .filter(chunk => chunk.at < last_hole + 1000 and last_hole < chunk.end())

  scenarios.run(main, autostart: false, () => {
    publish(wanted)
    serve(wanted, [first_hole, last_hole])
    expect run_command("fetch published app").exit_code == 1

    // This resume fills the first hole, which no later one may need again.
    serve(wanted, [last_hole])
    expect run_command(resume).exit_code == 1
    main_host().run_function(() => io.sync_tree("."))

    if each(true, false) {
      serve(wanted, [first_hole])
    } else {
      serve(wanted, [first_hole, last_hole])
    }

    simulate(() => {
      for _ in 0..2 { _ = run_command(resume) }
    })

    serve(wanted, [first_hole])
    expect cost_of(resume) <= never_sent.sum(chunk => chunk.size)
    expect read_file_bytes("app") == wanted and names_beside_app() == ["app.lock"]
  })
}

test "a fetch that fails leaves an old file as it was, whichever of its own names that has"
    with scenarios {
  scenarios.run(main, autostart: false, () => {
    name = each(leave_drafts())
    write_file(name, "my only copy")
    old_file = any_path_to(name)

    for _ in 0..2 {
      expect run_command("fetch stale app {old_file} {each("", "app.partial")}").exit_code == 1
      expect read_file_bytes(name) == concat(["my only copy"])
    }
  })
}

test "whatever the disk does, a fetch that reports a failure has changed no old file"
    with scenarios {
  scenarios.run(main, autostart: false, () => {
    publish("version 3")
    write_file("app", "version 1")
    write_file("app.partial", "version 2")

    outcome = simulate(() => run_command("fetch published app app app.partial"))
    if outcome.exit_code == 1 {
      expect read_file_bytes("app") == concat(["version 1"])
      expect read_file_bytes("app.partial") == concat(["version 2"])
    }
  })
}

test "resumes that keep failing leave one more draft between them" with scenarios {
  scenarios.run(main, autostart: false, () => {
    wanted = noise(1, 3_000_000)
    fetch_part(wanted, 500_000)
    for size in [1_000_000, 2_000_000, 2_900_000, 0] {
      write_file("published", wanted[..size])
      expect run_command(resume).exit_code == 1
      expect names_beside_app() == ["app.lock", "app.partial", "app.resume1"]
    }

    main_host().edit_disk(disk => disk.max_file_size = 100_000)
    expect run_command(resume).exit_code == 1
    expect names_beside_app() == ["app.lock", "app.partial", "app.resume1"]

    main_host().edit_disk(disk => disk.max_file_size = 1 << 30)
    write_file("published", wanted)
    expect cost_of(resume + each("", " app.resume1")) < 400_000
    expect read_file_bytes("app") == wanted and names_beside_app() == ["app.lock"]
  })
}

test "what a resume fetched is still of use if another version is published" with scenarios {
  scenarios.run(main, autostart: false, () => {
    first = noise(1, 400_000)
    fetch_part(first, 0)
    serve(first, [399_000])
    expect run_command(resume).exit_code == 1

    second = concat(["something new", first])
    publish(second)
    expect cost_of(resume) < 100_000 and read_file_bytes("app") == second
  })
}

test "a fetch that isn't a resume starts afresh, and leaves no draft" with scenarios {
  scenarios.run(main, autostart: false, () => {
    _ = leave_drafts()
    write_file("stale", noise(1, 100_000))
    expect cost_of("fetch stale app") == 100_000 and names_beside_app() == ["app.lock"]
  })
}

test "a later draft is still found if the first has been removed" with scenarios {
  scenarios.run(main, autostart: false, () => {
    _ = leave_drafts()
    main_host().run_function(() => io.remove("app.partial"))
    write_file("stale", noise(1, 100_000))
    expect cost_of("fetch stale app {each("", "app.resume1")}") == 100_000
    expect names_beside_app() == ["app.lock"]
  })
}

test "an old file that's missing is an error, unless it's a draft that has become the output"
    with scenarios {
  scenarios.run(main, autostart: false, () => {
    publish("version 10")
    write_file("app", "version 9")
    expect run_command(resume)
      == CommandResult { exit_code: 1, stderr: "error: \"app.partial\": no such file or folder\n" }

    write_file("app", "version 10")
    expect run_command("fetch published app other").exit_code == 1
    expect cost_of("fetch published app ./app.partial") == 0
  })
}

test "two resumes at the same time both succeed" with scenarios {
  scenarios.run(main, autostart: false, () => {
    _ = leave_drafts()
    write_file("stale", noise(1, 100_000))
    commands = [0, 1].map(_ => scenarios.start_command("fetch stale app app.partial"))
    for command in commands { expect command.wait_for_exit(1m) == 0 }
    expect read_file_bytes("app") == noise(1, 100_000) and names_beside_app() == ["app.lock"]
  })
}

test "a read of an old file that fails costs no more than its block" with scenarios {
  scenarios.run(main, autostart: false, () => {
    wanted = noise(1, 3 * block_size)
    publish(wanted)
    write_file("old", wanted)

    // Each run fails another one of the disk's calls, until it's well into the copying.
    passing = each(0..60)
    main_host().edit_disk(disk => disk.failing_calls = [passing])
    outcome = run_command("fetch published app old")
    if outcome.exit_code == 0 { expect cost_in(outcome) <= block_size + 2 * Sizes {}.max }
  })
}

test "the output keeps its mode" with scenarios {
  scenarios.run(main, autostart: false, () => {
    wanted = noise(1, 300_000)
    publish(wanted)
    write_file("app", wanted[..200_000])
    main_host().run_function(() => file_details.chmod("app", 0o755))

    expect run_command("fetch published app app").exit_code == 0
    expect read_file_bytes("app") == wanted and kind_and_mode("app") == (:file, 0o755)
  })
}

test "an output that's a symbolic link is replaced, and its file is left as it was" with scenarios {
  scenarios.run(main, autostart: false, () => {
    wanted = noise(1, 300_000)
    publish(wanted)
    write_file("real", wanted[..200_000])
    Link.symbolic.make("real", "app")

    expect run_command("fetch published app app").exit_code == 0
    expect read_file_bytes("app") == wanted and kind_and_mode("app").0 is :file
    expect read_file_bytes("real") == copy wanted[..200_000]
  })
}

test "a list of chunks that's cut short is refused, before any draft is removed" with scenarios {
  scenarios.run(main, autostart: false, () => {
    wanted = noise(1, 300_000)
    fetch_part(wanted, 200_000)
    write_file("published", wanted)
    draft = read_file_bytes("app.partial") else panic("there's no draft")
    listed = Manifest.of(wanted).encode()
    write_file("published.chunks", listed[..listed.size - 1])

    expect run_command("fetch published app")
      == CommandResult { exit_code: 1, stderr: "error: the published list of chunks is invalid\n" }

    expect read_file_bytes("app.partial") == draft and read_file_bytes("app") is none
  })
}

test "the published file needn't be there if all of it is held" with scenarios {
  scenarios.run(main, autostart: false, () => {
    wanted = noise(1, 300_000)
    publish(wanted)
    main_host().run_function(() => io.rename("published", "old"))

    expect run_command("fetch published app old")
      == CommandResult { stdout: "Fetched 0 of 300,000 bytes.\n" }

    expect read_file_bytes("app") == wanted
  })
}

test "an empty file needs no request" with scenarios {
  scenarios.run(main, autostart: false, () => {
    publish("")
    expect run_command("fetch published app") == CommandResult { stdout: "Fetched 0 of 0 bytes.\n" }
    expect read_file_bytes("app") == List<u8>()
  })
}
