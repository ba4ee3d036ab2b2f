// Folders that earlier releases wrote.
import server/scenarios { power_loss }
import ../main
import ./helpers {
  confirming, direct, director_key, field, fill_disk, instant, sample, send, try_start,
}

with scenarios

// The first release wrote this folder, and saved the whole launch for every order. It has 160
// windows, a planned hold, a surprise hold and a recycle.
const first_files: [(Str, [u8])] = embed "../../test/first_layout/data/"

// Requests that it was sent, each followed by its answer.
const first_answers: Str = embed "../../test/first_layout/answers.txt"

// The last release without flexible holds wrote this one, and saved only the count for a hold, a
// resume or a recycle. It ends in a hold at T-00:10:00, with 121 s of planned holds ahead.
const second_files: [(Str, [u8])] = embed "../../test/second_layout/data/"
const second_answers: Str = embed "../../test/second_layout/answers.txt"

fn with_old_folder(files: [(Str, [u8])], scene: fn()) {
  scenarios.run(
    main.main,
    autostart: false,
    settings: ["DIRECTOR_KEY={director_key}", "DATA_THERE=1"],
    () => {
      for (name, bytes) in files { scenarios.write_file("data/{name}", bytes) }
      scene()
    },
  )
}

fn expect_old_answers(answers: Str) {
  for pair in answers.lines().chunks(2) { expect send("historian", pair[0]) == pair[1] }
}

fn fill_disk_before_start() {
  // That's the spare room.
  scenarios.write_file("data/state.room", List.filled(1_318_912, u8(0)))
  fill_disk()
}

test "a folder from the first release has the same past, and gives the same answers to orders" {
  with_old_folder(first_files, () => {
    expect try_start().exit_code() == 5
    _ = try_start(confirming(0s))
    expect field(send("director", "status x"), "next_order") == "9"
    expect_old_answers(first_answers)

    resumed_at = direct("resume")
    power_loss()
    _ = try_start()
    expect field(sample(), "liftoff") == instant(resumed_at + 601_000)
    expect_old_answers(first_answers)
  })
}

test "the director can hold if the first start after the upgrade is on a full disk" {
  with_old_folder(first_files, () => {
    fill_disk_before_start()
    _ = try_start(confirming(0s))
    for command in ["resume", "hold", "recycle top"] { _ = direct(command) }

    power_loss()
    _ = try_start()
    expect sample().contains("count=T-00:10:00.000 state=holding")
    expect_old_answers(first_answers)
  })
}

test "a folder from before flexible holds has the same past and answers, on a full disk too" {
  with_old_folder(second_files, () => {
    if each(false, true) { fill_disk_before_start() }
    _ = try_start(confirming(0s))
    expect field(send("director", "status x"), "next_order") == "13"
    expect_old_answers(second_answers)

    resumed_at = direct("resume")
    power_loss()
    _ = try_start()
    expect field(sample(), "liftoff") == instant(resumed_at + 721_000)

    aim = resumed_at + 800_000
    for command in ["hold", "aim {instant(aim)}", "resume aim"] { _ = direct(command) }
    expect field(sample(), "liftoff") == instant(aim)
    expect_old_answers(second_answers)
  })
}
