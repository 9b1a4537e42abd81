// Notices, which are both listed and carried.
import tasks
import server/scenarios { wait }
import ../bundle { Bundle, Fragment, Primary }
import ../main { cut_power_for, restart, small, with_hut }
import ../messages { Init }
import ../neighbors {
  accept, bring, collect, hear, init, is_unacceptable, join, join_with, offered, receive_large,
  send_large, tell, transfer,
}
import ../samples { age_in_seconds, aged, fragment, notice, report, texts, with_hops }
import ../wardens { age_of_first_report, ask, listed, upload }

with scenarios

test "a notice's pieces go on as they come, and it's listed once it's whole" {
  whole = notice("abcdef")
  with_hut(() => {
    _ = join("peak")
    for start in [0, 4] { expect bring("peak", fragment(whole, start, start + 2)) }
    expect ask("INBOX") == "OK 0" and texts(collect("glen")) == ["ab", "ef"]
    expect tell("peak", [transfer(0, fragment(whole, 1, 5))]) is [:ack(_)]
    expect ask("READ 1").ends_with("\nabcdef")
    heard = hear("glen")
    expect offered(heard).payload == "cd" and accept("glen", heard) == [] and hear("peak") == []
    expect is_unacceptable("peak", aged(report("col", "abcdef"), 2h))
    expect ask("READ 1").ends_with("\nabcdef")
  })
}

test "a hut named all carries notices like any other" {
  with_hut(name: "all", () => {
    expect ask("POST all 1h Ice\nPOST dtn://all/ 1h Soup") == "OK\nOK"
    expect ask("INBOX").starts_with("OK 2\n") and texts(collect("glen")) == ["Ice"]
  })
}

test "an older copy ages a notice in the inbox and the cargo, and expires it from both" {
  fresh = notice("Ice")
  with_hut(() => {
    _ = join("peak")
    expect bring("peak", fresh) and bring("peak", aged(fresh, 50m))
    expect ask("INBOX") == "OK 1\n1 dtn://peak/ 3000s 3 Ice"
    expect collect("glen").map(age_in_seconds) == [3000]
    expect is_unacceptable("peak", each(aged(fresh, 2h), with_hops(aged(fresh, 2h), 3)))
    expect ask("INBOX") == "OK 0" and join("moor") == []
    cut_power_for(0s)
    _ = join_with("peak again", init("peak"))
    expect is_unacceptable("peak again", fresh)
  })
}

test "a notice with no hops left is only listed, until a copy comes that can go on" {
  (first, second, age) = each((0s, 0s, u64(1)), (50m, 0s, u64(3001)), (0s, 50m, u64(3000)))
  with_hut(() => {
    _ = join("peak")
    expect bring("peak", with_hops(aged(notice("Ice"), first), 3))
    expect ask("INBOX").starts_with("OK 1\n") and join("glen") == [] and hear("glen") == []
    expect bring("peak", with_hops(aged(notice("Ice"), second), 1))
    passed = offered(hear("glen"))
    expect passed.hops?.count == 2 and age_in_seconds(passed) == age
    expect ask("INBOX") == "OK 1\n1 dtn://peak/ {age}s 3 Ice"
  })
}

test "a notice that's too large for the inbox, or is a status report, isn't carried" {
  fine = notice("ab")
  primary = each(
    Primary { ..fine.primary, fragment: Fragment { offset: 0, total: 4_194_305 } },
    Primary { ..fine.primary, flags: 2 },
  )
  with_hut(() => {
    _ = join("peak")
    expect is_unacceptable("peak", Bundle { ..fine, primary })
    expect ask("INBOX\nCARGO") == "OK 0\nOK 0 0" and join("glen") == []
  })
}

test "a bundle that contradicts a notice is refused, and neither ages nor finishes it" {
  older = aged(notice("abcd"), 50m)
  bad = each(aged(older, 50m, 2h), aged(notice("abcde"), 50m), Bundle {
    ..older,
    primary: Primary { ..older.primary, flags: 4 },
  })

  with_hut(() => {
    _ = join("peak")
    expect bring("peak", fragment(notice("abcd"), 0, 2)) and is_unacceptable("peak", bad)
    expect ask("INBOX") == "OK 0" and bring("peak", notice("abcd"))
    expect age_of_first_report() == "0s" and collect("glen").map(age_in_seconds) == [0, 0]
  })
}

test "a notice and an ordinary report can't share an ID, and the second changes nothing" {
  ordinary = aged(report(each("col", "glen", "dtn://all/"), "abcd"), 0s)
  for_all = with_hops(notice("abcd"), each(u64(0), 3))
  (first, second) = if each(false, true) { (ordinary, for_all) } else { (for_all, ordinary) }
  with_hut(() => {
    _ = join("peak")
    expect bring("peak", fragment(first, 0, 2))
    before = ask("INBOX\nCARGO")
    for age in [0s, 2h] {
      expect is_unacceptable("peak", aged(fragment(second, 2, 4), age))
    }

    expect ask("INBOX\nCARGO") == before and bring("peak", fragment(first, 2, 4))
  })
}

test "notices are listed by their inbox numbers, and one that's deleted is still carried" {
  with_hut(() => {
    expect ask("POST col 1h Soup\nPOST all 1h Ice\nPOST all 1h Wind") == "OK\nOK\nOK"
    expect ask("NOTICES") == "OK 2\n2 dtn://col/ 0s 3 Ice\n3 dtn://col/ 0s 4 Wind"
    expect ask("NOTICES 2") == "OK 1\n3 dtn://col/ 0s 4 Wind"
    expect ask("NOTICES x") == "ERR number" and ask("DELETE 2") == "OK"
    expect texts(collect("all")) == ["Ice", "Wind"]
    taken = collect("glen")
    expect texts(taken) == ["Ice", "Wind"] and bring("glen", taken[0])
    for _ in 0..2 {
      expect listed("INBOX") == ["1 Soup", "3 Wind"] and ask("CARGO").starts_with("OK 2 ")
      wait(15s)
    }
  })
}

// ## Room for notices

fn large_notice(word: Str, sequence: u64 = 1) -> Bundle { notice(word.pad_end(600_000), sequence) }

fn fill_inbox(lifetime: Str = "1h") { expect upload("col", "Soup", 1 << 20, lifetime) == "OK" }

test "if the cargo has no room, a post leaves nothing, and a neighbor's notice is only listed" {
  photo = large_notice("Ice")
  with_hut(small, () => {
    expect upload("glen", "Soup") == "OK"
    expect upload("all", "Wind") == "ERR no_room" and ask("INBOX") == "OK 0"
    _ = join_with("peak", each(init("peak", transfer_mru: 1), Init { ..init("peak"), node_id: [] }))
    expect send_large("peak", photo) == :refuse(:no_resources, 0)
    expect ask("READ 1").ends_with(" 600000\nIce")
    expect receive_large("glen", join("glen")).payload.starts_with("Soup")
    expect send_large("peak", photo) is :ack(_)
    expect receive_large("glen", hear("glen")).payload == photo.payload
    expect listed("INBOX") == ["1 Ice"]
  })
}

test "a notice that only the inbox has no room for is carried, and enters once there's room" {
  photo = large_notice("Ice")
  with_hut(small, () => {
    expect upload("col", "Soup") == "OK"
    _ = join("peak")
    expect if each(false, true) {
      upload("all", "Ice") == "OK"
    } else {
      send_large("peak", photo) is :ack(_)
    }

    expect receive_large("glen", join("glen")).payload.size == 600_000 and ask("NOTICES") == "OK 0"
    restart()
    expect ask("DELETE 1") == "OK"
    wait(10s)
    expect listed("NOTICES") == ["2 Ice"] and ask("DELETE 2") == "OK"
    cut_power_for(0s)
    wait(10s)
    expect ask("INBOX") == "OK 0" and ask("CARGO").starts_with("OK 1 ")
  })
}

test "a waiting notice is aged or expired by a copy, but not by one of another size" {
  (age, listing) = each((50m, "OK 1\n2 dtn://peak/ 3010s 3 Ice"), (2h, "OK 0"))
  with_hut(small, () => {
    fill_inbox()
    _ = join("peak")
    expect bring("peak", notice("Ice")) and is_unacceptable("peak", aged(notice("Iced"), 2h))
    _ = bring("peak", with_hops(aged(notice("Ice"), age), each(u64(0), 3)))
    expect ask("DELETE 1") == "OK"
    wait(10s)
    expect ask("INBOX") == listing
  })
}

test "a notice with no hops left is refused if the inbox has no room" {
  with_hut(small, () => {
    fill_inbox()
    _ = join("peak")
    expect tell("peak", [transfer(0, with_hops(notice("Ice"), 3))]) == [:refuse(:no_resources, 0)]
  })
}

test "a notice's last piece brings in those that were waiting, and their bytes win" {
  with_hut(small, () => {
    fill_inbox()
    _ = join("peak")
    expect bring("peak", fragment(notice("abcd"), 0, 2)) and ask("DELETE 1") == "OK"
    expect bring("peak", with_hops(fragment(notice("aXcd"), 1, 4), each(u64(0), 3)))
    expect listed("NOTICES") == ["2 abcd"]
  })
}

test "whole notices get the room first, in order, and one that doesn't fit holds up no other" {
  with_hut(small, () => {
    fill_inbox("1m")
    _ = join("peak")
    expect bring("peak", fragment(large_notice("Half", 9), 0, 4))
    expect send_large("peak", large_notice("Ice", 8)) is :ack(_)
    expect bring("peak", notice("Wind", 7))
    wait(70s)
    expect listed("INBOX") == ["2 Ice", "3 Wind"]

    expect upload("col", "Soup", (1 << 20) - 600_004) == "OK"
    expect ask("POST all 1h Rockfall\nPOST all 1h Snow\nDELETE 3") == "OK\nOK\nOK"
    wait(10s)
    expect listed("NOTICES") == ["2 Ice", "5 Snow"]
  })
}

test "a notice enters once when its copies arrive as the warden makes room" {
  whole = notice("Snow")
  with_hut(small, () => {
    fill_inbox()
    for i in 0..2 {
      _ = join_with("hut{i}", Init { ..init("peak"), node_id: [] })
    }

    results = simulate(only: [], () => tasks.map_index(3, i => {
      if i == 2 { ask("DELETE 1") == "OK" } else { bring("hut{i}", fragment(whole, i, 3 + i)) }
    }))

    wait(10s)
    expect results == [true, true, true] and listed("INBOX") == ["2 Snow"]
  })
}

test "whatever fails, an acknowledged notice that had to wait is listed once, and is carried" {
  set_time_limit(120s)
  with_hut(small, () => {
    fill_inbox("3s")
    _ = join("peak")
    was_acknowledged = simulate(() => {
      answer = bring("peak", notice("Ice"))
      wait(6s)
      answer
    })

    cut_power_for(0s)
    if not was_acknowledged {
      _ = join_with("peak again", init("peak"))
      expect bring("peak again", notice("Ice"))
    }

    wait(10s)
    expect listed("INBOX") == ["2 Ice"] and texts(collect("glen")) == ["Ice"]
  })
}

// ## Notices go first

test "notices go before a report and between its fragments, and a refused one holds nothing up" {
  text = "0123456789".repeat(1000)
  refuses_first = each(false, true)
  with_hut(() => {
    expect ask("UPLOAD glen 1h 10000\n{text}POST all 1h A\nPOST all 1h B") == "OK\nOK\nOK"
    var heard = join_with("lake", init("lake", transfer_mru: 1024))
    expect offered(heard).payload == "A"
    heard = if refuses_first {
      tell("lake", [:refuse(:no_resources, 0)])
    } else {
      accept("lake", heard)
    }

    expect offered(heard).payload == "B"
    heard = accept("lake", heard)
    var passed = offered(heard).payload
    expect ask("POST all 1h C") == "OK" and hear("lake") == []
    heard = accept("lake", heard)
    expect offered(heard).payload == "C"
    heard = accept("lake", heard)
    while not heard.is_empty() {
      expect offered(heard).place().offset == passed.size
      passed.extend(offered(heard).payload)
      heard = accept("lake", heard)
    }

    expect passed == text
    wait(5m)
    expect if refuses_first { offered(hear("lake")).payload == "A" } else { hear("lake") == [] }
  })
}

test "a notice that's declined, or can't be made to fit, holds nothing up" {
  var rigid = notice("x".repeat(2000))
  rigid.primary.flags = 4
  with_hut(() => {
    _ = join("peak")
    expect bring("peak", rigid) and ask("POST glen 1h Soup\nPOST all 1h Ice") == "OK\nOK"
    expect offered(join_with("lake", init("lake", transfer_mru: 1024))).payload == "Ice"
    heard = tell("lake", [:refuse(:not_acceptable, 0)])
    expect offered(heard).payload == "Soup" and accept("lake", heard) == []
    wait(5m)
    expect hear("lake") == []
  })
}

test "on a slow link, refused notices go first again once reports have had five minutes" {
  with_hut(() => {
    for post in ["glen 1h a", "glen 1h b", "glen 1h c", "all 1h A", "all 1h B", "all 1h C"] {
      expect ask("POST {post}") == "OK"
    }

    var heard = join("lake")
    for id, text in ["A", "B", "C", "a", "b", "A", "B", "C", "c"] {
      expect offered(heard).payload == text
      wait(3m)
      heard = if text == text.upper_ascii() {
        tell("lake", [:refuse(:no_resources, u64(id))])
      } else {
        accept("lake", heard)
      }
    }
  })
}

test "on an idle link, a refused notice comes again in five minutes, whatever is refused since" {
  with_hut(() => {
    expect ask("POST all 1h A") == "OK" and offered(join("lake")).payload == "A"
    expect tell("lake", [:refuse(:no_resources, 0)]) == []
    wait(4m)
    expect ask("POST all 1h B") == "OK" and offered(hear("lake")).payload == "B"
    expect tell("lake", [:refuse(:no_resources, 1)]) == []
    wait(1m)
    expect offered(hear("lake")).payload == "A"
  })
}
