// The warnings about dates on a complaint's screen.
import test_tabs { css }
import server/scenarios { TestClient }
import ../share/notice { Channel, Corrections }
import ./casework
import ./main { play }
import ./notices { NewNotice }
import ./samples { reading }
import ./stages { Case, december_case, manager_named }
import ./steps { enter_bid, seen_by }

with scenarios, test_tabs

// Leaves out the warning that the buyer remembers another channel.
fn warnings_for(reader: TestClient, id: Str) -> List<Text> {
  reader.open_tab("/complaints/{id}")
    .texts(css(".caution"))
    .filter(it => not it.starts_with("The buyer says"))
}

test "the staff are warned, once, of a bid that's dated after the day of the sale" {
  set_time_limit(2m)
  play(() => {
    (Case { buyer, clerk, id, .. }, manager) = (december_case(), manager_named("marta"))
    clerk.send(Server.casework.send_back(seen_by(clerk, id), "Check the log"))
    channel = each(Channel.online, :written, :room)
    if channel is not :room {
      for day in ["2026-12-09", "2026-12-10"] {
        enter_bid(clerk, id, "23:59:59", channel, day: day)
        expect warnings_for(clerk, id).is_empty()
      }
    }

    enter_bid(clerk, id, "00:00:00", channel, day: "2026-12-11")
    warning = if channel is :room {
      "The bid isn't dated on the day of the sale, 10 Dec 2026."
    } else {
      "The bid is dated after the day of the sale, 10 Dec 2026."
    }

    expect warnings_for(clerk, id) == [warning]
    clerk.send(Server.casework.submit(seen_by(clerk, id)))
    expect warnings_for(manager, id) == [warning] and warnings_for(buyer, id).is_empty()
  })
}

test "the staff are warned of an online or written bid that's over 90 days older than the sale" {
  set_time_limit(2m)
  play(() => {
    (Case { buyer, clerk, id, .. }, channel) = (december_case(), each(Channel.online, :written))
    clerk.send(Server.casework.send_back(seen_by(clerk, id), "Check the log"))
    enter_bid(clerk, id, "00:00:00", channel, day: "2026-09-11")
    expect warnings_for(clerk, id).is_empty()

    enter_bid(clerk, id, "23:59:59", channel, day: "2026-09-10")
    clerk.send(Server.casework.submit(seen_by(clerk, id)))
    expect warnings_for(clerk, id)
      == ["The bid is dated over 90 days before the sale. Check its day and year."]
    expect warnings_for(buyer, id).is_empty()
  })
}

fn announced(day: Str, channel: Channel) -> NewNotice {
  NewNotice {
    given: reading("00:00:00", day: day),
    channel,
    corrections: Corrections { maker: "Circle of Malczewski" },
  }
}

test "the staff are warned of a notice that counts and is over 90 days older than the sale" {
  set_time_limit(2m)
  play(() => {
    (Case { buyer, clerk, id, lot_id }, day) = (december_case(), each("2026-09-10", "0026-12-10"))
    clerk.send(Server.notices.add(lot_id, announced(day, :room)))
    clerk.send(Server.notices.add(lot_id, announced("2026-09-11", :online)))
    expect warnings_for(clerk, id).is_empty()

    clerk.send(Server.notices.strike(lot_id, 2, "The wrong day"))
    clerk.send(Server.notices.add(lot_id, announced(day, :online)))
    expect warnings_for(clerk, id)
      == ["Notice 3 is dated over 90 days before the sale. Check its day and year."]
    expect buyer.open_tab("/complaints/{id}").texts(css(".told mark")) == ["Circle of Malczewski"]
    expect warnings_for(buyer, id).is_empty()

    clerk.send(Server.notices.strike(lot_id, 3, "The wrong day"))
    expect warnings_for(clerk, id).is_empty()
  })
}
