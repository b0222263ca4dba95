import tasks
import server/scenarios
import ./account { joined }
import ./lots
import ./main { play }
import ./samples { about_maker, painting, reading }
import ./stages { clerk_named }

with scenarios

test "a notice keeps its time, its channel and who entered it" {
  play(() => {
    clerk = clerk_named("celina")
    id = clerk.send(Server.lots.add(painting()))
    clerk.send(Server.notices.add(id, about_maker("19:05:30", :room, "Studio of Kossak")))
    [only] = clerk.send(Server.lots.one(id)).notices else panic("one was entered")
    expect "{only.notice.at}" == "2027-02-18T18:05:30.000Z" and only.notice.channel is :room
    expect only.notice.number == 1 and only.entered.name == "celina"
  })
}

test "a notice is refused if it corrects nothing, or its time is unclear or yet to come" {
  play(() => {
    clerk = clerk_named("celina")
    id = clerk.send(Server.lots.add(painting()))
    good = about_maker("19:00", :room, "Studio")
    for (typed, why) in [
      (NewNotice { ..good, corrections: Corrections {} }, "at least one detail"),
      (NewNotice { ..good, given: reading("10:30", day: "2027-03-01") }, "hasn't come yet"),
      (NewNotice { ..good, given: reading("02:30", day: "2026-03-29") }, "skipped that hour"),
      (NewNotice { ..good, given: reading("02:30", day: "2026-10-25") }, "that time twice"),
    ] {
      expect clerk.send(Server.notices.add(id, typed)) fails e and e.message.contains(why)
    }

    // It's just after 10:00 in Warsaw, though only 09:00 in UTC.
    clerk.send(Server.notices.add(id, NewNotice {
      ..good,
      given: reading("09:59", day: "2027-03-01"),
    }))
  })
}

test "of two clerks who enter the same notice at once, only one succeeds" {
  play(() => {
    clerks = [clerk_named("celina"), clerk_named("cezary")]
    id = clerks[0].send(Server.lots.add(painting()))
    adding = Server.notices.add(id, about_maker("19:00", :room, "Studio"))
    replies = tasks.map_index(2, i => clerks[i].post_call(adding))
    expect replies.count(reply => reply.contains("Notice 1 already corrects the maker")) == 1
    expect clerks[0].send(Server.lots.one(id)).notices.size == 1
  })
}

test "two notices can share a second if their channels or details differ, or one is struck out" {
  play(() => {
    clerk = clerk_named("celina")
    id = clerk.send(Server.lots.add(painting()))
    first = about_maker("19:00", :room, "Studio")
    clerk.send(Server.notices.add(id, first))
    clerk.send(Server.notices.add(id, NewNotice { ..first, channel: :online }))
    clerk.send(Server.notices.add(id, NewNotice {
      ..first,
      corrections: Corrections { date: "1920" },
    }))

    clerk.send(Server.notices.strike(id, 1, "Misheard"))
    clerk.send(Server.notices.add(id, about_maker("19:00", :room, "Follower")))
    expect clerk.send(Server.lots.one(id)).notices.map(it => it.struck?.reason else "")
      == ["Misheard", "", "", ""]
  })
}

test "a notice is struck out only once, and only by staff" {
  play(() => {
    (clerk, buyer) = (clerk_named("celina"), joined("basia"))
    id = clerk.send(Server.lots.add(painting()))
    adding = Server.notices.add(id, about_maker("19:00", :room, "Studio"))
    expect buyer.send(adding) fails e and e.kind is :forbidden
    clerk.send(adding)
    expect buyer.send(Server.notices.strike(id, 1, "No")) fails e and e.kind is :forbidden
    expect clerk.send(Server.notices.strike(id, each(0, 2), "No")) fails e and e.kind is :not_found
    clerk.send(Server.notices.strike(id, 1, "Misheard"))
    expect clerk.send(Server.notices.strike(id, 1, "Again")) fails e
      and e.message.contains("already")
  })
}
