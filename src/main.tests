// Starting and stopping. scenes/ has the other tests of the whole server, a subject in each file.
import server/scenarios { checkpoint, send_sigterm }
import ./scenes/helpers { expect_bad_setting, judge, submit, walk, with_server }
import ./scenes/replies { judgment, saved, too_few, withheld }

with scenarios

test "SIGTERM stops the server promptly" {
  with_server(() => {
    expect submit(walk([])) == saved
    since = checkpoint()
    send_sigterm()
    expect since.exit_codes() == [0] and checkpoint().at - since.at < 1000
  })
}

// ## Keys

test "the server doesn't start without a key that's long enough" {
  expect_bad_setting(each("", "BIRDS_KEY=short"), naming: "BIRDS_KEY")
}

// A scene can't begin with a short one, so test/run.py tries that.
test "the server doesn't start if the reviewers' key is the guides' key, however it's written" {
  key = each("0123456789abcdef", "hex:30313233343536373839616263646566")
  expect_bad_setting(
    "BIRDS_KEY=0123456789abcdef BIRDS_REVIEW_KEY={key}",
    naming: "BIRDS_REVIEW_KEY",
  )
}

// ## The species file

test "the server doesn't start with a bad species file" {
  expect_bad_setting(species_file: "id,status\n6,secret\n", naming: "--species")
}

test "the server doesn't start if ditto marks join two rows of the species file, and says where" {
  (lines, first) = each<(List<Text>, Int)>(
    (["id,family,status", "4,Parrots,ordinary", `5,",sensitive`, `6,",ordinary`], 3),
    (["id,status,family", `4,ordinary,"`, `5,sensitive,"`], 2),
  )
  ending = each("\n", "\r\n")
  expect_bad_setting(species_file: lines.join(ending) + ending, naming: "line {first} ")
}

test "a species' name may have quoted commas and doubled quotes" {
  file = """
    id,name,status
    4,"The ""snowcap\""",ordinary
    5,"Macaw, Great Green",sensitive
    """
  with_server(species_file: file, () => {
    expect judge(4) == judgment(too_few(0), :cannot_tell) and judge(5) == withheld
  })
}
