// Pages and joins whose files are damaged, deleted or out of reach.
import json
import server/scenarios { main_host, read_file, remove_file, run_command, write_file }
import ../join { Join }
import ./helpers {
  claim_page, failure, first_page, output_of, save_page, second_page, submit, with_book, withdraw,
}

type Obstacle = denial | folder

test "a damaged page is reported and not replaced, and stray files are ignored" with scenarios {
  with_book(3, () => {
    for name in ["1", "01.json", "1.json~", "4.json"] { write_file("b/pages/{name}", "?") }
    expect output_of("status b") == "Free pages: 1-3\n"

    write_file("b/pages/1.json", "?")
    result = run_command(each("claim b 1 --as Ann", "status b"))
    expect result.exit_code == 3 and result.stderr.contains("b/pages/1.json is damaged")
  })
}

test "a page whose saved text can't be read isn't taken for a missing one" with scenarios {
  with_book(2, () => {
    _ = submit(1, first_page)
    saved = read_file("b/pages/1.json") else panic("the page was saved")
    write_file("b/pages/1.json", saved.replace("|Mary", " Mary"))
    damage = "b/pages/1.json is damaged: expected day | month | year | place | entry"
    expect run_command(each("index b", "status b")) == failure(3, damage)

    claim_page(2, "Ann")
    expect run_command("submit b 2 --as Ann", input: second_page)
      == failure(3, "the page is saved, but not joined: {damage}")
    expect output_of("show b 2") == second_page
  })
}

test "losses fails as index does" with scenarios {
  with_book(2, () => {
    _ = submit(1, "lost")
    save_page(2, "lost ->")
    (folder, exit_code) = each(("b", 3), ("b/pages", 1), ("c", 3))
    result = run_command("losses {folder}")
    expect result.exit_code == exit_code and result == run_command("index {folder}")
  })
}

test "a page whose revision can't be raised is reported as damaged" with scenarios {
  with_book(1, () => {
    _ = submit(1, "blank")
    claim_page(1, "Ann")
    saved = read_file("b/pages/1.json") else panic("the page was saved")
    damaged = saved.replace(`"revision":1`, `"revision":9223372036854775807`)
    write_file("b/pages/1.json", damaged)
    expect run_command("submit b 1 --as Ann", input: first_page)
      == failure(3, "b/pages/1.json is damaged: its revision is too high")
    expect read_file("b/pages/1.json") == damaged
  })
}

test "a join isn't trusted once the file of the page before it is deleted" with scenarios {
  with_book(3, () => {
    for at, place in ["Oakley", "do", "do"] { _ = submit(at + 1, "|||{place}|x") }
    remove_file("b/pages/1.json")
    expect not output_of("index b").contains("Oakley")
  })
}

test "a submission carries nothing from a page whose file has been deleted" with scenarios {
  with_book(4, () => {
    for at, place in ["Oakley", "do", "do"] { _ = submit(at + 1, "9|Mar|1742|{place}|x") }
    remove_file("b/pages/1.json")
    expect submit(4, "do|do|do|do|x").ends_with("Joined pages 3 and 4, carrying 9 Mar 1742 | ?\n")
  })
}

test "the index finishes a join that's torn or out of date" with scenarios {
  with_book(2, () => {
    _ = submit(1, first_page)
    _ = submit(2, second_page)
    right_index = output_of("index b")
    saved = read_file("b/joins/1.json") else panic("the join was saved")
    write_file("b/joins/1.json", each("", saved.replace("Oakley", "Ashby")))
    expect output_of("status b").contains("Join 1-2: open")
    expect output_of("index b") == right_index
    expect read_file("b/joins/1.json") == saved
  })
}

test "a join whose entry has no parts is made again" with scenarios {
  with_book(3, () => {
    _ = submit(1, first_page)
    _ = submit(2, "blank")
    right = read_file("b/joins/1.json") else panic("the join was saved")
    var saved = json.decode_saved<Join>(right)
    if edit saved.carried.unfinished is some(entry) { entry.parts = [] }
    write_file("b/joins/1.json", json.encode(saved))

    expect submit(3, "2|Apr|1742|Ashby|Ann Cole").starts_with("Page 3 is saved.\n")
    expect output_of("index b").contains("John, son of -> | no later page has its ending")
    expect read_file("b/joins/1.json") == right
  })
}

test "a join that can't be saved stays open, and the index is still right" with scenarios {
  with_book(2, () => {
    _ = submit(1, first_page)
    claim_page(2, "Ann")
    main_host().edit_disk((edit disk) => disk.denied = ["b/locks/join-1"])
    expect run_command("submit b 2 --as Ann", input: second_page)
      == failure(3, "the page is saved, but not joined: b/locks/join-1: access is denied")

    index = run_command("index b")
    expect index.exit_code == 0 and index.stderr.contains("a join is still open")
    expect index.stdout.contains("1-2 | 9 Mar 1742 | Oakley | John, son of William Smith")
    expect output_of("status b").contains("Join 1-2: open")
  })
}

test "a join that can't be read doesn't keep the index from being printed" with scenarios {
  with_book(2, () => {
    _ = submit(1, first_page)
    _ = submit(2, second_page)
    right_index = output_of("index b")
    main_host().edit_disk((edit disk) => disk.denied = ["b/joins/1.json"])

    index = run_command("index b")
    expect (index.exit_code, index.stdout) == (0, right_index)
    expect index.stderr.contains("a join is still open")
    expect output_of("status b").contains("Join 1-2: open")
  })
}

test "whatever is in the way of a join's files, the index is the same" with scenarios {
  with_book(3, () => {
    for at, source in [first_page, second_page, "blank"] { _ = submit(at + 1, source) }
    right_index = output_of("index b")
    for left in 1..3 { remove_file("b/joins/{left}.json") }

    path = each("b/joins", "b/joins/1.json", "b/joins/2.json", "b/locks/join-1", "b/locks/join-2")
    obstacle = each(Obstacle.all)
    main_host().edit_disk((edit disk) => {
      _ = disk.files.swap_remove(path)
      match obstacle {
        :denial => disk.denied = [path]
        :folder => disk.folders[path] = true
      }
    })

    index = run_command("index b")
    expect (index.exit_code, index.stdout) == (0, right_index)
    expect output_of("status b").starts_with("Page 1: revision 1 by Ann\n")
    expect output_of("losses b") == "No losses.\n"
  })
}

test "a page whose file is sound but whose text won't parse can be corrected or withdrawn"
    with scenarios {
  with_book(2, () => {
    save_page(1, "7 | Mar | 1742 | Oakley Mary Reed\n")
    save_page(2, "8 | \" | \" | \" | John Cole\n")
    expect run_command("index b")
      == failure(3, "b/pages/1.json is damaged: expected day | month | year | place | entry")
    expect output_of("show b 1") == "7 | Mar | 1742 | Oakley Mary Reed\n"

    if each(false, true) {
      expect withdraw(1) == "Page 1 is withdrawn.\n"
      expect output_of("index b").ends_with("0 finished, 1 unfinished. Pages missing: 1.\n")
    } else {
      _ = submit(1, "7 | Mar | 1742 | Oakley | Mary Reed\n")
      expect output_of("index b").ends_with("2 finished, 0 unfinished. No pages missing.\n")
    }
  })
}
