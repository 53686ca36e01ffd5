// Times a LearningBalancer after a flood of a million connections. Each time is compared with that
// of a simpler flood, so the speed of the machine doesn't matter.
import slottable { LearningBalancer }
import unix { Process }

import /fixtures/draining { drain, only_pi, send }

const flood_size = 1_000_000

// This leaves out the time when another program has the processor.
fn nanoseconds_of<E>(work: fn() fails E) -> Int fails E {
  start = Process.read_clock(:thread)
  work()
  Process.read_clock(:thread) - start
}

// A busy machine can spoil one measurement, but hardly three.
fn expect_within<E>(limit: Int, what: Str, measure: fn() -> Int fails E) fails E {
  var taken = 0
  for _ in 0..3 {
    taken = measure()
    if taken <= limit { return }
  }

  panic("{what} took {taken / 1000} us, where the limit is {limit / 1000} us")
}

fn client(number: Int) -> [u8; 13] {
  var connection = [u8(0); 13]
  connection.store_le64(0, u64(number))
  connection
}

fn expect_state(balancer: LearningBalancer, remembered: Int, is_pi_safe: Bool) {
  if balancer.remembered_count() != remembered { panic("it doesn't remember {remembered}") }
  if balancer.is_safe_to_unplug("pi") != is_pi_safe { panic("it's wrong about unplugging pi") }
}

// "ssh" is open on pi, which is draining, and a flood has gone to rock.
fn flooded() -> LearningBalancer {
  var balancer = only_pi()
  send(edit balancer, "ssh", 0, is_first: true, "pi")
  drain(edit balancer, 0)
  for i in 0..flood_size { send(edit balancer, client(i), 1, is_first: true, "rock") }
  balancer
}

// Lowers the limit to 10 at 50, then gives that time a hundred times, and returns the longest call.
fn longest_pause(edit balancer: LearningBalancer) -> Int {
  var longest = nanoseconds_of(() => balancer.set_idle_limit(10, 50))
  for _ in 0..100 {
    longest = max(longest, nanoseconds_of(() => balancer.advance(50)))
  }

  longest
}

fn pause_when_all_end() -> Int {
  var balancer = flooded()
  longest_pause(edit balancer)
}

fn pause_when_ssh_stays() -> Int {
  var balancer = flooded()
  send(edit balancer, "ssh", 50, is_first: false, "pi")
  pause = longest_pause(edit balancer)
  expect_state(balancer, remembered: 1, is_pi_safe: false)
  send(edit balancer, "ssh", 60, is_first: false, "pi")
  balancer.advance(71)
  expect_state(balancer, remembered: 0, is_pi_safe: true)
  pause
}

// The flood is on pi, and only those that `stays` picks have sent a packet at 50.
fn flooded_on_pi(stays: fn(Int) -> Bool) -> LearningBalancer {
  var balancer = only_pi()
  for i in 0..flood_size { send(edit balancer, client(i), 0, is_first: true, "pi") }
  drain(edit balancer, 0)
  for i in 0..flood_size { send(edit balancer, client(i), 1, is_first: false, "pi") }
  for i in 0..flood_size {
    if stays(i) { send(edit balancer, client(i), 50, is_first: false, "pi") }
  }

  balancer
}

fn pause_when_some_stay(stays: fn(Int) -> Bool) -> Int {
  var balancer = flooded_on_pi(stays)
  pause = longest_pause(edit balancer)
  staying = List.filled_by(flood_size, stays).count(is_open => is_open)
  expect_state(balancer, remembered: staying, is_pi_safe: false)
  for i in 0..flood_size {
    send(edit balancer, client(i), 60, is_first: false, if stays(i) { "pi" } else { "rock" })
  }

  pause
}

// Three in four are closed, so nothing lapses, but there's room to give back.
fn pause_when_most_are_closed() -> Int {
  var balancer = flooded_on_pi(_ => true)
  for i in 0..flood_size {
    if i % 4 != 0 { balancer.close(client(i)) }
  }

  longest_pause(edit balancer)
}

// Setting the limit or giving the time mustn't pause for much longer than when all end at once.
fn check_giving_the_time() {
  // These take up to about twice as long. Freeing them one by one takes over thirty times as long.
  limit = 6 * pause_when_all_end()
  expect_within(limit, "a call with ssh open", pause_when_ssh_stays)
  expect_within(limit, "a call with most of them closed", pause_when_most_are_closed)
  expect_within(limit, "a call with every second one open", () => {
    pause_when_some_stay(i => i % 2 == 0)
  })

  // No share of the flood may stall it by staying open, wherever in the flood they are.
  for percent in [1, 2, 10, 25, 33, 50, 90] {
    staying = flood_size * percent / 100
    expect_within(limit, "a call with the first {percent}% open", () => {
      pause_when_some_stay(i => i < staying)
    })

    expect_within(limit, "a call with the last {percent}% open", () => {
      pause_when_some_stay(i => i >= flood_size - staying)
    })

    expect_within(limit, "a call with a scattered {percent}% open", () => {
      pause_when_some_stay(i => i * 7919 % flood_size < staying)
    })
  }
}

// A change gives the time too, and by 120 those that didn't stay have ended.
fn change_when_some_stay(stays: fn(Int) -> Bool) -> Int {
  var balancer = flooded_on_pi(stays)
  nanoseconds_of(() => drain(edit balancer, 120))
}

// A change has to look at every connection, but those that have ended mustn't add much to that.
fn check_changes() {
  limit = 4 * change_when_some_stay(_ => true)
  for spacing in [2, 10, flood_size] {
    expect_within(limit, "a change with one in {spacing} open", () => {
      change_when_some_stay(i => i % spacing == 0)
    })
  }
}

// Times a second flood at 150. By then nothing is remembered, however `leave` ends "ssh".
fn flood_after(leave: fn(edit LearningBalancer)) -> Int {
  var balancer = flooded()
  leave(edit balancer)
  taken = nanoseconds_of(() => {
    for i in 0..flood_size {
      send(edit balancer, client(flood_size + i), 150, is_first: true, "rock")
    }
  })

  expect_state(balancer, remembered: 0, is_pi_safe: true)
  taken
}

// With nothing remembered, it shouldn't matter that "ssh" was once the last to be seen.
fn check_packets_with_nothing_remembered() {
  limit = 3 * flood_after((edit _) => {})
  expect_within(limit, "a flood after ssh was closed", () => flood_after((edit balancer) => {
    send(edit balancer, "ssh", 100, is_first: false, "pi")
    balancer.close("ssh")
  }))

  expect_within(limit, "a flood after ssh started afresh", () => flood_after((edit balancer) => {
    send(edit balancer, "ssh", 100, is_first: false, "pi")
    send(edit balancer, "ssh", 101, is_first: true, "rock")
  }))
}

fn main() {
  check_giving_the_time()
  check_changes()
  check_packets_with_nothing_remembered()
}
