// Starting a book, and starting it again once its book.json is gone.
import server/scenarios {
  CommandResult, check_concurrent, main_host, read_file, remove_file, run_command, write_file,
}
import ../main { on_machine }
import ./helpers { claim_page, failure, output_of, save_page, submit, with_book, withdraw }

fn too_small(highest: Int) -> CommandResult {
  failure(1, "that's too few pages, since page {highest} is already claimed or submitted")
}

type PageState = untouched | released | claimed | submitted | being_corrected | withdrawn

test "a book whose book.json is deleted can't be started again too small" with scenarios {
  with_book(5, () => {
    for number in [1, 3] { _ = submit(number, "||||a") }
    for number in [4, 5] { claim_page(number, "Bob") }
    _ = output_of("release b 5 --as Bob")
    remove_file("b/book.json")

    expect run_command("init b --pages 2") == too_small(4)
    expect read_file("b/book.json") is none
    expect output_of("init b --pages 4") == "The book has 4 pages.\n"
  })
}

// There are enough pages for their files' names to sort differently from their numbers.
test "whatever is in the folder, init refuses just the sizes that would hide a page" (
  states: [PageState; 12],
) with scenarios {
  set_time_limit(120s)
  with_book(states.size, () => {
    var highest = 0
    for at, state in states {
      number = at + 1
      if state is :submitted | :being_corrected | :withdrawn { save_page(number, "||||a") }
      if state is :released | :claimed | :being_corrected { claim_page(number, "Ann") }

      if state is :released { _ = output_of("release b {number} --as Ann") }
      if state is :withdrawn { _ = withdraw(number) }
      if state is not :untouched | :released | :withdrawn { highest = number }
    }

    remove_file("b/book.json")
    for size in 1..highest {
      expect run_command("init b --pages {size}") == too_small(highest)
      expect read_file("b/book.json") is none
    }

    _ = output_of("init b --pages {max(highest, 1)}")
    submitted = states.count(state => state is :submitted | :being_corrected)
    expect output_of("index b").count("| a\n") == submitted
  })
}

test "init doesn't hide a page that it can't read, and ignores stray files" with scenarios {
  with_book(3, () => {
    remove_file("b/book.json")
    for name in ["2.json", "3.json", "4", "04.json", "4.json~"] {
      write_file("b/pages/{name}", "?")
    }

    denied: List<Text> = each([], ["b/pages/3.json"], ["b/pages"])
    main_host().edit_disk((edit disk) => disk.denied = denied)
    result = run_command("init b --pages 2")
    expect result.exit_code == 3 and result.stderr.contains(denied.first() else "3.json is damaged")
    expect read_file("b/book.json") is none

    main_host().edit_disk((edit disk) => disk.denied = [])
    expect output_of("init b --pages 3") == "The book has 3 pages.\n"
  })
}

test "whatever fails, init doesn't hide a submitted page" with scenarios {
  with_book(3, () => {
    _ = submit(3, "||||a")
    remove_file("b/book.json")
    _ = simulate(() => run_command("init b --pages 2"))
    expect read_file("b/book.json") is none
  })
}

test "a book whose start was interrupted can be started again" with scenarios {
  on_machine(() => {
    _ = simulate(() => run_command("init b --pages 2"))
    _ = output_of("init b --pages 2")
    expect submit(1, "blank") == "Page 1 is saved.\n"
  })
}

test "of two starts at once with different sizes, one is refused" with scenarios {
  on_machine(() => {
    check_concurrent("init b --pages 2", "init b --pages 3", reads: ["status b"])
  })
}
