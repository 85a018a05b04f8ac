// These tests run the real main on a simulated network, disk and clock.
import tasks
import server/scenarios {
  checkpoint, close, kill, power_loss, send_sigterm, set_disk_fault, start, wait, write_bytes,
  write_bytes_until,
}
import ./helpers { coin_fork, coin_is_paid, copy_is_merged, expand, tainted_purse }

with scenarios

const noon = "2027-01-07T12:00:00Z"
const create_sword = "CREATE 1 {noon} > sword:moonblade:1:minji"

fn trade_sword(serial: Int) -> Text {
  "MOVE {serial} {noon} sword@seoul.1 > sword:moonblade:1:hana"
}

const sword_fork = "fork sword@seoul.1 consumed 2 surplus 1 moonblade\nOK"

const sword_rival =
  "rival seoul.1 2027-01-07T12:00:00.000Z MOVE sword@seoul.1 > sword:moonblade:1:hana\nOK"

// A line for each way to be refused after `create_sword`, and the reason that's given.
const refusals: List<(Text, Text)> = [
  ("CREATE 1 {noon} > sword:moonblade:1:jisoo", "conflict 1"),
  ("CREATE 3 {noon} > ore:iron:5:jisoo", "skipped 3"),
  ("CAUGHTUP 1 2", "ahead"),
  ("CREATE 2 yesterday > ore:iron:5:jisoo", "malformed"),
  ("x".repeat(70_000), "long"),
]

fn with_server(scenario: fn()) {
  settings = [
    "--listen",
    "127.0.0.1:8090",
    "WORLD_TOKENS=seoul:token-of-the-world-seoul,busan:token-of-the-world-busan",
    "STAFF_TOKENS=yuna:token-of-the-analyst-yuna",
  ]
  scenarios.run(main, settings: settings, scenario)
}

// Sends lines on the named connection, which stays open, and returns the replies.
fn send(connection: Str, lines: Str) -> Text {
  write_bytes(connection, "{lines}\n", 10s).bytes().utf8_lossy().trim_end()
}

// Returns the replies to lines that have to end the session.
fn send_last(connection: Str, lines: Str) -> Text {
  reply = write_bytes(connection, "{lines}\n", 10s)
  expect reply.is_closed()
  reply.bytes().utf8_lossy().trim_end()
}

fn sign_in_line(world: Str) -> Text { "WORLD token-of-the-world-{world}" }

fn sign_in(connection: Str, world: Str) -> Text { send(connection, sign_in_line(world)) }

fn sign_in_staff(connection: Str) {
  expect send(connection, "STAFF token-of-the-analyst-yuna") == "OK"
}

// For scenes in which connections don't matter. It sends a line that `expand` reads on a new one.
fn report(line: Str) -> Text {
  (world, request) = expand(line)
  _ = sign_in(world, world)
  reply = send(world, request)
  close(world)
  reply
}

fn report_new(lines: [Str]) {
  for line in lines { expect report(line) == "OK {line.words().list()[2]} new" }
}

// An answer comes in pieces, so this reads on through any pause until its last line.
fn read_answer(connection: Str, query: Str) -> Text {
  reply = write_bytes_until(connection, "{query}\n", 1m, so_far => so_far.bytes().ends_with("OK\n"))
  reply.bytes().utf8_lossy().trim_end()
}

// Returns the answer to a query on a new connection, without the sign-in's reply.
fn ask(query: Str) -> Text {
  sign_in_staff("staff")
  answer = read_answer("staff", query)
  close("staff")
  answer
}

// ## Signing in

test "nothing is recorded without a world's token" {
  with_server(() => {
    first_line =
      each("WORLD wrong", "WORLD ", "WORLD token-of-the-analyst-yuna", "WORLD seoul", create_sword)
    expect send_last("stranger", "{first_line}\n{create_sword}") == "ERR denied"
    expect sign_in("seoul", "seoul") == "OK 0"
  })
}

test "only staff read the findings, and staff can't report events" {
  with_server(() => {
    expect send_last("spy", "STAFF token-of-the-world-seoul\nFORKS") == "ERR denied"
    expect sign_in("seoul", "seoul") == "OK 0"
    expect send_last("seoul", "FORKS") == "ERR malformed"
    expect ask("{create_sword}\nFORKS") == "ERR malformed\nOK"
  })
}

test "any token that it starts with lets its owner in" {
  with_server(() => {
    size = each(1, 16, 1_100, 16_384)
    (world_token, staff_token) = ("w".repeat(size), "s".repeat(size))
    send_sigterm()
    start(["WORLD_TOKENS=seoul:{world_token}", "STAFF_TOKENS=yuna:{staff_token}"])
    expect send("seoul", "WORLD {world_token}") == "OK 0"
    expect send("yuna", "STAFF {staff_token}") == "OK"
  })
}

test "it doesn't start with a bad world name, or a token that's too long or has both roles" {
  with_server(() => {
    send_sigterm()
    since = checkpoint()
    start([
      each(
        "WORLD_TOKENS=Seoul.1:token-of-the-world-seoul",
        "WORLD_TOKENS=seoul:{"w".repeat(16_385)}",
        "STAFF_TOKENS=yuna:token-of-the-world-seoul",
      ),
    ])
    expect since.exit_codes() == [2]
  })
}

test "a world needn't wait for its greeting" {
  (line, reason) = each(refusals)
  with_server(() => {
    expect send("first", "{sign_in_line("seoul")}\n{create_sword}") == "OK 0\nOK 1 new"
    expect send_last("second", "{sign_in_line("seoul")}\n{line}") == "OK 1\nERR {reason}"
  })
}

test "a world's greeting doesn't wait for the disk" {
  with_server(() => {
    set_disk_fault(:slow(3s))
    reply = write_bytes("seoul", "{sign_in_line("seoul")}\n{create_sword}\n", 1s)
    expect reply.bytes().utf8_lossy() == "OK 0\n"
    set_disk_fault(:ok)
  })
}

test "a connection is closed after five minutes of silence" {
  with_server(() => {
    expect sign_in("seoul", "seoul") == "OK 0"
    wait(290s)
    expect send("seoul", "CHECKPOINT") == "OK 0"
    wait(301s)
    expect write_bytes("seoul", "", 1s).is_closed()
  })
}

// ## Recording

test "a world is told where to resume, and a resend is recognized" {
  with_server(() => {
    expect sign_in("first", "seoul") == "OK 0"
    expect send("first", create_sword) == "OK 1 new"
    expect sign_in("second", "seoul") == "OK 1"
    expect send("second", create_sword) == "OK 1 resent"

    expect sign_in("other", "busan") == "OK 0"
    expect send("other", create_sword) == "OK 1 new"
  })
}

test "an event that can't be saved isn't acknowledged" {
  with_server(() => {
    expect sign_in("first", "seoul") == "OK 0"
    set_disk_fault(:full)
    expect send_last("first", create_sword) == "ERR down"

    set_disk_fault(:ok)
    expect sign_in("second", "seoul") == "OK 0"
    expect send("second", create_sword) == "OK 1 new"
  })
}

test "an event that arrives on two connections at once is new only once" {
  with_server(() => {
    for connection in ["a", "b"] { expect sign_in(connection, "seoul") == "OK 0" }
    replies = simulate(only: [], () => tasks.map(["a", "b"], name => send(name, create_sword)))
    expect replies.sorted() == ["OK 1 new", "OK 1 resent"]
  })
}

test "whatever fails, an acknowledged event is kept" {
  with_server(() => {
    expect sign_in("before", "seoul") == "OK 0"
    reply = simulate(() => send("before", create_sword))

    power_loss()
    start([])
    replies = (sign_in("after", "seoul"), send("after", create_sword))
    expect replies == ("OK 1", "OK 1 resent")
      or (replies == ("OK 0", "OK 1 new") and reply != "OK 1 new")
  })
}

test "whatever fails, an event is kept once a second connection has been told of it" {
  with_server(() => {
    for connection in ["a", "b"] { expect sign_in(connection, "seoul") == "OK 0" }
    (first, second, greeting) = simulate(
      () => tasks.all(
        () => send("a", create_sword),
        () => send("b", create_sword),
        () => sign_in("c", "seoul"),
      )
    )

    power_loss()
    start([])
    was_told = [first, second, greeting].any(reply => reply.starts_with("OK 1"))
    resumed = sign_in("after", "seoul")
    expect resumed == "OK 1" or (resumed == "OK 0" and not was_told)
  })
}

test "two worlds that trade one sword at once are caught" {
  with_server(() => {
    for world in ["seoul", "busan"] { expect sign_in(world, world) == "OK 0" }
    replies = simulate(
      only: [],
      () => tasks.all(
        () => send("seoul", "{create_sword}\n{trade_sword(2)}"),
        () => send("busan", trade_sword(1)),
      ),
    )
    expect replies == ("OK 1 new\nOK 2 new", "OK 1 new")
    expect ask("FORKS") == sword_fork
  })
}

test "whatever fails, a trade that's sent again counts once" {
  with_server(() => {
    expect sign_in("before", "seoul") == "OK 0"
    expect send("before", create_sword) == "OK 1 new"
    _ = simulate(() => send("before", trade_sword(2)))

    _ = sign_in("after", "seoul")
    expect send("after", trade_sword(2)).starts_with("OK 2 ")
    expect ask("FORKS") == "OK"
    expect send("after", trade_sword(3)) == "OK 3 new"
    expect ask("FORKS") == sword_fork
  })
}

// ## Refusals

fn refused_lines() -> List<Text> {
  ask("WORLDS").lines().filter(line => line.starts_with("refused ")).map(line => Text(line))
}

test "a refused line ends the session, and the lines after it aren't run" {
  (line, reason) = each(refusals)
  with_server(() => {
    expect sign_in("seoul", "seoul") == "OK 0"
    lines = "{create_sword}\n{line}\nCREATE 2 {noon} > ore:iron:5:minji"
    expect send_last("seoul", lines) == "OK 1 new\nERR {reason}"
    expect sign_in("again", "seoul") == "OK 1"
  })
}

test "staff see a world's latest refusal, whatever it was, until it reports a new event" {
  (earlier, earlier_reason) = each(refusals)
  (line, reason) = each(refusals)
  with_server(() => {
    expect sign_in("first", "seoul") == "OK 0"
    _ = send_last("first", "{create_sword}\n{earlier}")
    expect refused_lines() == ["refused seoul {earlier_reason}"]
    expect sign_in("second", "seoul") == "OK 1"
    expect send_last("second", line) == "ERR {reason}"

    power_loss()
    start([])
    expect sign_in("busan", "busan") == "OK 0"
    expect send("busan", create_sword) == "OK 1 new"
    expect sign_in("third", "seoul") == "OK 1"
    expect send("third", "{create_sword}\nCHECKPOINT\nCAUGHTUP 2 1")
      == "OK 1 resent\nOK 2\nOK caughtup"
    expect refused_lines() == ["refused seoul {reason}"]

    expect send("third", trade_sword(2)) == "OK 2 new"
    expect refused_lines() == []
  })
}

test "an event can't consume its own output, or a later one of its world" {
  with_server(() => {
    expect report("seoul CREATE 1 12:00 > g:gold:100:a") == "OK 1 new"
    for serial in [2, 3] {
      expect report("seoul MOVE 2 12:01 g@seoul.{serial} > g:gold:100:d") == "ERR malformed"
      expect refused_lines() == ["refused seoul malformed"]
    }

    expect report("seoul MOVE 2 12:01 g@seoul.1 > g:gold:100:d") == "OK 2 new"
    expect report("busan MOVE 1 12:02 g@seoul.3 > g:gold:100:e") == "OK 1 new"
  })
}

test "a serial that's used again is logged, and its first event stands" {
  with_server(() => {
    expect sign_in("first", "seoul") == "OK 0"
    expect send("first", create_sword) == "OK 1 new"
    before = ask("HISTORY sword")
    since = checkpoint()
    expect send_last("first", create_sword.replace("minji", "jisoo")) == "ERR conflict 1"
    expect since.was_logged("conflict 1") and ask("HISTORY sword") == before
  })
}

test "whatever fails, staff see a refusal and its rival once the world has been told of it" {
  with_server(() => {
    expect sign_in("seoul", "seoul") == "OK 0"
    expect send("seoul", create_sword) == "OK 1 new"
    reply = simulate(() => send("seoul", trade_sword(1)))

    power_loss()
    start([])
    seen = (refused_lines(), ask("FORKS"))
    expect seen == (["refused seoul conflict 1"], sword_rival)
      or (seen == ([], "OK") and reply != "ERR conflict 1")
  })
}

test "a rival that arrives on two connections at once is saved only once" {
  with_server(() => {
    expect sign_in("a", "seoul") == "OK 0"
    expect send("a", create_sword) == "OK 1 new"
    expect sign_in("b", "seoul") == "OK 1"
    replies = simulate(only: [], () => tasks.map(["a", "b"], name => send(name, trade_sword(1))))
    expect replies == ["ERR conflict 1", "ERR conflict 1"] and ask("FORKS") == sword_rival
  })
}

// ## Rollbacks

test "a duplicate from a rollback is flagged once it's sent under a new serial" {
  with_server(() => {
    expect sign_in("before", "seoul") == "OK 0"
    expect send("before", "{create_sword}\nCRAFT 2 {noon} sword@seoul.1 >") == "OK 1 new\nOK 2 new"

    expect sign_in("restored", "seoul") == "OK 2"
    expect send_last("restored", trade_sword(2)) == "ERR conflict 2"
    expect sign_in("renumbered", "seoul") == "OK 2"
    expect send("renumbered", trade_sword(3)) == "OK 3 new"
    expect ask("FORKS") == sword_fork
  })
}

const trade_after_rollback = "seoul MOVE 2 12:30 sword7@seoul.1 > sword7:검:1:하나"
const rollback_fork = "fork sword7@seoul.1 consumed 2 surplus 1 검"

// A sword leaves for Busan, and then Seoul is rolled back and trades it again.
fn roll_back() {
  report_new([
    "seoul CREATE 1 12:00 > sword7:검:1:민지",
    "seoul MOVE 2 12:01 sword7@seoul.1 > sword7:검:1:지수",
    "busan MOVE 1 12:02 sword7@seoul.2 > sword7:검:1:준호",
  ])
  expect report(trade_after_rollback) == "ERR conflict 2"
}

fn renumber() {
  report_new([trade_after_rollback.replace("MOVE 2", "MOVE 3")])
}

test "staff see a rollback's duplicate and its refusal, which resends and a restart don't change" {
  with_server(() => {
    roll_back()
    dispute = """
      rival seoul.2 2027-01-07T12:30:00.000Z MOVE sword7@seoul.1 > sword7:검:1:하나
      disputed sword7@seoul.1
      OK
      """
    busan = "world busan serial 1 behind 3"
    stopped = "{busan}\nworld seoul serial 2 behind 3\nrefused seoul conflict 2\nOK"
    expect ask("FORKS") == dispute and ask("WORLDS") == stopped

    expect report(trade_after_rollback) == "ERR conflict 2"
    expect report(trade_after_rollback.replace("12:30", "12:31")) == "ERR conflict 2"
    kill()
    start([])
    expect ask("FORKS") == dispute and ask("WORLDS") == stopped
    expect sign_in("checker", "seoul") == "OK 2"
    expect send("checker", "CHECKPOINT") == "OK 3"
  })
}

test "renumbering a rival turns its dispute into a fork and ends the refusal, even after a restart" {
  with_server(() => {
    roll_back()
    kill()
    start([])
    renumber()
    expect ask("FORKS") == "{rollback_fork}\nOK"
    expect ask("WORLDS") == "world busan serial 1 behind 4\nworld seoul serial 3 behind 4\nOK"
  })
}

test "a recorded event that's sent with another time, or under another serial, is no open rival" {
  with_server(() => {
    roll_back()
    renumber()
    expect report("seoul MOVE 2 12:05 sword7@seoul.1 > sword7:검:1:지수") == "ERR conflict 2"
    expect report("seoul MOVE 1 12:01 sword7@seoul.1 > sword7:검:1:지수") == "ERR conflict 1"
    expect ask("FORKS") == "{rollback_fork}\nOK"
  })
}

const later_rival = "seoul MOVE 3 12:40 sword7@busan.1 > sword7:검:1:보라"
const later_trade = "busan MOVE 2 12:41 sword7@busan.1 > sword7:검:1:태양"

test "a dispute can begin after its rival" {
  with_server(() => {
    roll_back()
    renumber()
    expect report(later_rival) == "ERR conflict 3"
    rival = "rival seoul.3 2027-01-07T12:40:00.000Z MOVE sword7@busan.1 > sword7:검:1:보라"
    expect ask("FORKS") == "{rollback_fork}\n{rival}\nOK"
    report_new([later_trade])
    expect ask("FORKS") == "{rollback_fork}\n{rival}\ndisputed sword7@busan.1\nOK"
  })
}

test "each stopped world has its own reason, and a resend doesn't get it going again" {
  with_server(() => {
    roll_back()
    renumber()
    expect report(later_rival) == "ERR conflict 3"
    report_new([later_trade])
    expect report("busan CREATE 3 12:50 > axe:도끼:1:Dark Knight") == "ERR malformed"
    expect report(later_trade) == "OK 2 resent"
    expect ask("WORLDS") == """
      world busan serial 2 behind 5
      refused busan malformed
      world seoul serial 3 behind 5
      refused seoul conflict 3
      OK
      """
  })
}

// ## Gaps

test "a world that has never connected is waited for, even across a restart" {
  with_server(() => {
    expect sign_in("busan", "busan") == "OK 0"
    expect send("busan", "{trade_sword(1)}\nCHECKPOINT") == "OK 1 new\nOK 1"
    expect send("busan", "CAUGHTUP 1 1") == "OK caughtup"

    power_loss()
    start([])
    expect ask("GAPS") == "pending sword@seoul.1\nOK"
    expect sign_in("seoul", "seoul") == "OK 0"
    expect send("seoul", "CAUGHTUP 1 0") == "OK caughtup"
    expect ask("GAPS") == "missing sword@seoul.1\nOK"
  })
}

test "a gap waits for just the worlds that have tokens now" {
  with_server(() => {
    expect sign_in("busan", "busan") == "OK 0"
    expect send("busan", "{trade_sword(1)}\nCAUGHTUP 1 1") == "OK 1 new\nOK caughtup"
    expect ask("GAPS") == "pending sword@seoul.1\nOK"

    send_sigterm()
    start(["WORLD_TOKENS=busan:token-of-the-world-busan"])
    expect ask("GAPS") == "missing sword@seoul.1\nOK"

    send_sigterm()
    start(["WORLD_TOKENS=busan:token-of-the-world-busan,jeju:token-of-the-world-jeju"])
    expect ask("GAPS") == "pending sword@seoul.1\nOK"
  })
}

// ## Recalls and seizures

test "a recall that's refused doesn't end the session, and one that's answered changes nothing" {
  with_server(() => {
    report_new(copy_is_merged)
    sign_in_staff("yuna")
    expect send("yuna", "RECALL") == "OK"
    expect send("yuna", "RECALL coin@seoul.1") == "ERR unforked"
    expect send("yuna", "RECALL coin@seoul.9") == "ERR unknown"
    expect send("yuna", "RECALL coin") == "ERR malformed"

    report_new(coin_is_paid)
    before = (ask("WORLDS"), ask("TRACE coin@seoul.1"))
    recalled = """
      {coin_fork}
      owes 하나 500 gold
      take purse@busan.1 500 of 1500 gold 하나
      OK
      """
    expect read_answer("yuna", "RECALL coin@seoul.1") == recalled

    kill()
    start([])
    expect ask("RECALL") == recalled and (ask("WORLDS"), ask("TRACE coin@seoul.1")) == before
  })
}

const seize_part = "busan SEIZE 2 12:03 purse@busan.1 > purse:gold:1300:하나"

// The rest of the purse's share moves on, and is taken from two players.
const seize_rest: List<Text> = [
  "busan SPLIT 3 12:04 purse@busan.2 > pay:gold:1200:준호 purse:gold:100:하나",
  "busan SEIZE 4 12:05 purse@busan.3 >",
  "busan SEIZE 5 12:06 pay@busan.3 > pay:gold:1000:준호",
]

test "staff take a surplus back in parts, and aren't asked for it again" {
  with_server(() => {
    report_new(tainted_purse + [seize_part])
    expect ask("RECALL") == """
      {coin_fork}
      owes 하나 300 gold
      take purse@busan.2 300 of 1300 gold 하나
      lost busan.2 200 gold seized
      OK
      """

    report_new(seize_rest)
    recovered = """
      {coin_fork}
      lost busan.2 200 gold seized
      lost busan.4 100 gold seized
      lost busan.5 200 gold seized
      OK
      """
    expect ask("RECALL") == recovered and ask("RECALL coin@seoul.1") == recovered
    kill()
    start([])
    expect ask("RECALL") == recovered and ask("RECALL coin@seoul.1") == recovered
  })
}

test "a SEIZE that's sent again counts once" {
  with_server(() => {
    report_new(tainted_purse + [seize_part])
    before = ask("RECALL")
    expect report(seize_part) == "OK 2 resent" and ask("RECALL") == before
  })
}

test "a fork stays listed once its surplus is seized, and a trace shows the seizure" {
  with_server(() => {
    report_new(tainted_purse + [seize_part] + seize_rest)
    kill()
    start([])
    expect ask("FORKS") == "{coin_fork}\nOK"
    expect ask("TRACE pay@busan.3") == """
      event busan.5 2027-01-07T12:06:00.000Z SEIZE pay@busan.3 > pay:gold:1000:준호
      held pay@busan.5 1000 gold 준호
      OK
      """
  })
}

test "a SEIZE is listed as unbalanced only if it gains, or its input's making hasn't arrived" {
  with_server(() => {
    report_new(tainted_purse + [seize_part])
    expect ask("UNBALANCED") == "OK"

    report_new(seize_rest + ["seoul SEIZE 3 12:08 gem@busan.6 > gem:gem:7:보라"])
    early = "event seoul.3 2027-01-07T12:08:00.000Z SEIZE gem@busan.6 > gem:gem:7:보라"
    expect ask("UNBALANCED") == "{early}\nunchecked seoul.3\nOK"
    report_new(["busan CREATE 6 12:07 > gem:gem:5:보라"])
    expect ask("UNBALANCED") == "{early}\nunbalanced seoul.3 gained 2 gem\nOK"
  })
}

test "a SEIZE has one input, and one output at most" {
  with_server(() => {
    report_new(tainted_purse + [seize_part] + seize_rest)
    for stacks in [
      "> pay:gold:1:준호",
      "pay@busan.5 coin@seoul.2 > pay:gold:1:준호",
      "pay@busan.5 > pay:gold:1:준호 tip:gold:1:준호",
    ] {
      expect report("busan SEIZE 7 12:09 {stacks}") == "ERR malformed"
    }
  })
}

// ## Long queries and answers

test "a query that's too long is malformed, and doesn't end the session" {
  with_server(() => {
    item = "x".repeat(each(129, 1_016, 1_017, 70_000))
    expect ask("HISTORY {item}\nFORKS") == "ERR malformed\nOK"
  })
}

test "a long answer arrives whole, and an unknown item doesn't end the session" {
  with_server(() => {
    moves =
      List.filled_by(199, i => "MOVE {i + 2} {noon} sword@seoul.{i + 1} > sword:moonblade:1:hana")
    expect sign_in("seoul", "seoul") == "OK 0"
    expect send("seoul", "{create_sword}\n{moves.join("\n")}").ends_with("\nOK 200 new")

    lines = ask("HISTORY axe\nHISTORY sword").lines()
    expect lines.size == 203 and lines[0] == "ERR unknown"
    for serial in 1..=200 { expect lines[serial].starts_with("event seoul.{serial} ") }
    expect lines[201..] == ["held sword@seoul.200 1 moonblade hana", "OK"]
  })
}

test "an answer shows one moment, while the world goes on reporting" {
  with_server(() => {
    // The answer takes two pieces, and the new event changes the second.
    shards = List.filled_by(70, i => "s{i}:shard:1:hana").join(" ")
    shatter = "CRAFT 2 {noon} sword@seoul.1 > {shards}"
    expect sign_in("seoul", "seoul") == "OK 0"
    expect send("seoul", "{create_sword}\n{shatter}") == "OK 1 new\nOK 2 new"
    before = ask("TRACE sword@seoul.1")

    sign_in_staff("reader")
    (during, reply) = simulate(
      only: [],
      () => tasks.all(
        () => read_answer("reader", "TRACE sword@seoul.1"),
        () => send("seoul", "CRAFT 3 {noon} s69@seoul.2 s69@seoul.2 >"),
      ),
    )
    after = ask("TRACE sword@seoul.1")
    expect reply == "OK 3 new" and after != before
    expect during == before or during == after
  })
}

test "a recall shows one moment, while a world reports an earlier first use" {
  with_server(() => {
    // The new event changes both the fork and its amounts, which take several pieces.
    coins = List.filled_by(70, i => "c{i}:gold:1:hana").join(" ")
    expect report("seoul CREATE 1 12:00 > g:gold:70:minji") == "OK 1 new"
    expect report("seoul CRAFT 2 12:02 g@seoul.1 >") == "OK 2 new"
    expect report("seoul SPLIT 3 12:03 g@seoul.1 > {coins}") == "OK 3 new"
    before = ask("RECALL")

    sign_in_staff("reader")
    expect sign_in("busan", "busan") == "OK 0"
    (during, reply) = simulate(
      only: [],
      () => tasks.all(
        () => read_answer("reader", "RECALL"),
        () => send("busan", "CRAFT 1 {noon} g@seoul.1 >"),
      ),
    )
    after = ask("RECALL")
    expect reply == "OK 1 new" and after != before
    expect during == before or during == after
  })
}

test "an answer shows the moment of its query, however long the reader takes" {
  with_server(() => {
    // The answer is far more than a connection holds, so the server has to wait partway through.
    long = "x".repeat(120)
    shards = List.filled_by(100, i => "{long}{i}:{long}:1:{long}").join(" ")
    expect sign_in("seoul", "seoul") == "OK 0"
    expect send("seoul", create_sword) == "OK 1 new"
    for serial in 2..=5 {
      expect send("seoul", "CRAFT {serial} {noon} sword@seoul.1 > {shards}") == "OK {serial} new"
    }

    // Its last event is unchecked until Busan reports the gem.
    merge = "MERGE 6 {noon} sword@seoul.1 gem@busan.1 > sword:moonblade:1:hana"
    expect send("seoul", merge) == "OK 6 new"
    before = ask("TRACE sword@seoul.1")

    sign_in_staff("reader")
    first_part = write_bytes("reader", "TRACE sword@seoul.1\n", 0s).bytes()
    wait(1s)
    expect sign_in("busan", "busan") == "OK 0"
    expect send("busan", "CREATE 1 {noon} > gem:ruby:1:hana") == "OK 1 new"
    rest = write_bytes_until("reader", "", 1m, so_far => so_far.bytes().ends_with("OK\n")).bytes()
    expect (first_part + rest).utf8_lossy().trim_end() == before
    expect ask("TRACE sword@seoul.1") != before
  })
}
