// Generated books and histories, compared with the model.
import json
import server/scenarios { read_file, remove_file, run_command, write_file }
import ../join { Join }
import ../model { Draft }
import ./helpers { SmallBookPage, output_of, submit, with_book, withdraw }

// Each version of the rules that joins have been saved under, and one that's still to come.
type RulesVersion = Int where 1 <= it <= 5

// What a kill or a power cut may leave of a join, since joins aren't synced.
type Leftover = latest | earlier | torn | absent

// A submission reports the joins on both sides of its page, and all that it reports is right.
fn expect_joins_as_model(printed: Str, number: Int, book: [Draft?]) {
  var due = List<Text>()
  for left in 1..book.size {
    if book[left - 1] is none or book[left] is none { continue }
    report = "pages {left} and {left + 1}, carrying {model.carried(book[..left])}"
    if number == left or number == left + 1 { expect printed.count("{report}\n") == 1 }
    due += ["Joined {report}", "Rejoined {report}"]
  }

  for line in model.index(book).lines() { due.push("  {line}") }
  for line in printed.lines()[1..] { expect due.has(line) }
}

// The model only sees each page's last text, so the order and the earlier texts can't matter.
test "any order of submissions and corrections gives the model's index" (
  steps: List<(SmallBookPage, Draft)>,
) with scenarios {
  set_time_limit(120s)
  with_book(5, () => {
    var latest = List<Draft?>.filled(5, none)
    for (number, draft) in steps {
      latest[number - 1] = draft
      expect_joins_as_model(submit(number, draft.source(number)), number, latest)
    }

    expect not output_of("status b").contains("open")
    expect output_of("losses b") == model.losses(latest)
    expect output_of("index b") == model.index(latest)
  })
}

// A step with no draft withdraws its page. The model then has none, as if it had never had one.
test "withdrawals among the submissions give the model's index and joins" (
  start: [Draft; 5],
  steps: List<(SmallBookPage, Draft?)>,
) with scenarios {
  set_time_limit(120s)
  with_book(5, () => {
    for at, page in start { _ = submit(at + 1, page.source(at + 1)) }
    var latest = start.map(page => some(page))
    for (number, step) in steps {
      had_text = latest[number - 1] is not none
      earlier = copy latest
      latest[number - 1] = step
      if step is some(draft) {
        printed = submit(number, draft.source(number))
        expect_joins_as_model(printed, number, latest)
        for left in [number - 1, number] {
          expect had_text or not printed.contains("Rejoined pages {left} and")
        }
      } else if had_text {
        printed = withdraw(number)
        expect_joins_as_model(printed, number, latest)
        expect not printed.contains("Joined")
        for left in 1..5 {
          is_reported = printed.contains("Rejoined pages {left} and")
          if left <= number {
            expect not is_reported
          } else if latest[left - 1] is not none and latest[left] is not none {
            expect is_reported or model.carried(earlier[..left]) == model.carried(latest[..left])
          }
        }
      } else {
        expect run_command("withdraw b {number} --as Ann") == run_command("show b {number}")
      }

      expect not output_of("status b").contains("open")
    }

    expect output_of("losses b") == model.losses(latest)
    expect output_of("index b") == model.index(latest)
  })
}

test "whatever a saved join holds, the next page is saved and the index is right" (
  pages: [Draft; 3],
  saved: Join,
  rules: RulesVersion,
) with scenarios {
  set_time_limit(120s)
  with_book(3, () => {
    for number in 1..=2 { _ = submit(number, pages[number - 1].source(number)) }
    write_file("b/joins/1.json", json.encode(Join { ..saved, rules }))
    _ = submit(3, pages[2].source(3))
    expect output_of("index b") == model.index(pages.map(draft => some(draft)))
    expect not output_of("status b").contains("open")
  })
}

test "whatever is left of the joins, a submission reports the right ones and leaves none open" (
  earlier: [Draft; 5],
  later: [Draft; 5],
  leftovers: [Leftover; 4],
  deletes_first_page: Bool,
  number: SmallBookPage,
  draft: Draft,
) with scenarios {
  set_time_limit(120s)
  with_book(5, () => {
    for at, page in earlier { _ = submit(at + 1, page.source(at + 1)) }
    files = [1, 2, 3, 4].map(left => "b/joins/{left}.json")
    earlier_joins = files.map(file => read_file(file) else panic("the join was saved"))
    for at, page in later { _ = submit(at + 1, page.source(at + 1)) }
    for at, leftover in leftovers {
      match leftover {
        :latest => {}
        :earlier => write_file(files[at], earlier_joins[at])
        :torn => write_file(files[at], "")
        :absent => remove_file(files[at])
      }
    }

    var latest = later.map(page => some(page))
    if deletes_first_page {
      remove_file("b/pages/1.json")
      latest[0] = none
    }

    latest[number - 1] = draft
    expect_joins_as_model(submit(number, draft.source(number)), number, latest)
    expect not output_of("status b").contains("open")
  })
}
