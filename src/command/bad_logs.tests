// Logs that are missing, cut short or can't be true.
import csv
import server/scenarios { run_command, write_file }
import ../main { refusal, refusal_as_truncated, run_on, with_tool }
import ../samples { acked_write, demote, log_of, promote, replicated, write }
import ./expected { broken_cell }

test "a refusal prints its reason and no report" with scenarios {
  (arguments, message) = each(
    ("a.csv x", `"x": no such file or folder`),
    ("a.csv a.csv", "a.csv:2: db-a's time goes back by more than the clock uncertainty"),
    ("a.csv --survivor db-a", "--survivor must be a branch in the logs, as SERVER/TERM"),
  )
  with_tool(() => {
    expect run_command("--clock-uncertainty 2s {arguments}") == refusal(message)
  })
}

test "logs with no rows, or that contradict each other, are refused" with scenarios {
  circular = replicated(0, "a", "b", 2, 5)
    + promote(1, "a", 1, 5)
    + replicated(0, "b", "a", 1, 5)
    + promote(1, "b", 2, 5)
  (lines, message) = each<(Text, Str)>(
    ("", "the logs have no rows"),
    (circular, "the logs contradict each other: b/2 descends from itself"),
  )
  with_tool(() => { expect run_on([lines]) == refusal(message) })
}

test "a log in another encoding is refused for that, and not as truncated" with scenarios {
  utf16: List<u8> = [0xff, 0xfe, 't', 0, '\n', 0]
  with_tool(() => {
    write_file("log.csv", utf16)
    expect run_command("--clock-uncertainty 2s log.csv")
      == refusal("\"log.csv\": it isn't UTF-8 text")
  })
}

test "a log that's cut inside its last number is refused" with scenarios {
  whole = [
    promote(0, "a", 1, 100),
    acked_write(60, "a", 1, 101, "Pharmacy,RX-1"),
    demote(180, "a", 1),
  ]
  cut = """
    time,server,event,term,source,department,reference,seq
    2027-01-06T01:01:01Z,b,replicated,1,a,,,101
    2027-01-06T01:04:00Z,b,promote,2,,,,10
    """
  with_tool(() => {
    write_file("b.csv", cut)
    expect run_on(whole, "b.csv") == refusal_as_truncated("b.csv", 3)
  })
}

test "wherever a copy stops, it's read as whole rows or refused as truncated" with scenarios {
  whole = csv.rows(log_of([promote(0, "a", 17, 100), write(1, "a", 17, 101, "Röntgen,€-10")]), ',')
  first_column = each(0..8)  // Each column gets a turn at being the last.
  line_end = each("\n", "\r\n")
  with_tool(() => {
    var copied = List<u8>()
    for at, cells in whole {
      line = (cells[first_column..] + cells[..first_column]).join(",") + line_end
      for byte in line.bytes {
        copied.push(byte)
        write_file("log.csv", copied)
        ran = run_command("--clock-uncertainty 2s log.csv")
        if byte == '\n' {
          expect ran == run_on(whole[1..=at].map(row => "{row.join(",")}\n"))
        } else {
          expect ran == refusal_as_truncated("log.csv", at + 1)
        }
      }
    }
  })
}

test "ditto marks can't hide a row of a log" with scenarios {
  lines = [promote(0, "a", 1, 0), write(1, "a", 1, 1, `Lab,"`), write(2, "a", 1, 2, `Lab,"`)]
  with_tool(() => { expect run_on(lines) == refusal("log.csv:3: {broken_cell}") })
}

test "ditto marks are refused by the line of the first, after whole rows too" with scenarios {
  lines = [
    promote(0, "a", 1, 100) + acked_write(50, "a", 1, 101, "Lab,L-1"),
    write(60, "a", 1, 102, `Lab,"`) + write(70, "a", 1, 103, `Lab,"`),
  ]
  with_tool(() => { expect run_on(lines) == refusal("log.csv:5: {broken_cell}") })
}
