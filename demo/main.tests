import system { FakeLog, FakeStdout }

test "the demo tells its story" {
  var stdout = FakeStdout.new()
  code = with Console = edit stdout, Log = FakeLog.new() { main() }
  expect code == 0
  expect stdout.out.utf8_lossy() == """
    Two boards share 1000 connections.
      ppppppppzpppppzppppzzpppppzppzppzppzpppppppppppzzppppzpzppppp
      pi: 49 slots, 0 pinned
      zero: 12 slots, 0 pinned

    A fast board joins.
      44 slots moved, 0 connections stranded
      zrprrprrprrrrprrpprzprprrprprrrrrrrrpppprpprzrrprrrrprrrzrzpr
      pi: 19 slots, 524 pinned
      rock: 37 slots, 0 pinned
      zero: 5 slots, 191 pinned

    Someone unplugs zero.
      11 slots moved, 202 connections stranded
      prprrprrrrrrrprppprprrprrrrprrrrrrrrprpprpprprrrrrrrprrrprppr
      pi: 20 slots, 484 pinned
      rock: 41 slots, 0 pinned

    pi is drained for an upgrade.
      20 slots moved, 0 connections stranded
      rrrrrrrrrrrrrrrrrrrrrrrrrrrrrrrrrrrrrrrrrrrrrrrrrrrrrrrrrrrrr
      pi: 0 slots, 809 pinned
      rock: 61 slots, 0 pinned

    The connections end.
      rrrrrrrrrrrrrrrrrrrrrrrrrrrrrrrrrrrrrrrrrrrrrrrrrrrrrrrrrrrrr
      pi: 0 slots, 0 pinned
      rock: 61 slots, 0 pinned

    A new one goes to rock.

    """
}
