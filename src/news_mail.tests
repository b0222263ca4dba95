import server/scenarios { Checkpoint, checkpoint, last_as_reply, wait }
import ./casework { Case, checked_case, seen_by }
import ./decisions { decide_as, manager_named }
import ./main { play }
import ./messages
import ./notes

fn mails_to_basia(since: Checkpoint) -> Int {
  wait(1m)
  since.outgoing_calls("MAIL basia@example.com").size
}

test "a buyer is mailed a link when the desk writes, decides or reopens, and at no other time"
    with scenarios {
  play(() => {
    (Case { buyer, clerk, id, .. }, manager) = (checked_case(), manager_named("marta"))
    since = checkpoint()
    clerk.send(Server.casework.submit(seen_by(clerk, id)))
    manager.send(Server.notes.add(id, "Hm."))
    buyer.send(Server.messages.send(id, "Any news?"))
    expect mails_to_basia(since) == 0

    clerk.send(Server.messages.send(id, "Soon."))
    expect mails_to_basia(since) == 1
    decide_as(manager, id, :rejected)
    expect mails_to_basia(since) == 2
    manager.send(Server.decisions.reopen(seen_by(manager, id), "A new report"))
    expect mails_to_basia(since) == 3

    body = copy last_as_reply(since.outgoing_calls("MAIL basia@example.com")).body
    expect body.contains("https://app.example/complaints/{id}") and not body.contains("report")
  })
}
