import server/scenarios { Checkpoint, checkpoint, last_as_reply, wait }
import ./casework
import ./decisions
import ./main { play }
import ./messages
import ./notes
import ./samples { not_malczewski }
import ./stages { Case, checked_case, december_case, manager_named }
import ./steps { attaching, decide_as, seen_by }

fn mails_to_basia(since: Checkpoint) -> Int {
  wait(1m)
  since.outgoing_calls("MAIL basia@example.com").size
}

test "a buyer is mailed a link when the desk writes, decides or reopens, and at no other time"
    with scenarios {
  play(() => {
    (Case { buyer, clerk, id, .. }, manager) = (checked_case(), manager_named("marta"))
    since = checkpoint()
    clerk.send(Server.casework.submit(seen_by(clerk, id)))
    manager.send(Server.notes.add(id, "Hm."))
    buyer.send(Server.messages.send(id, "Any news?"))
    expect mails_to_basia(since) == 0

    clerk.send(Server.messages.send(id, "Soon."))
    expect mails_to_basia(since) == 1
    decide_as(manager, id, :rejected)
    expect mails_to_basia(since) == 2
    manager.send(Server.decisions.reopen(seen_by(manager, id), "A new report"))
    expect mails_to_basia(since) == 3

    body = copy last_as_reply(since.outgoing_calls("MAIL basia@example.com")).body
    expect body.contains("https://app.example/complaints/{id}") and not body.contains("report")
  })
}

test "every mail of news has the same words and the link, and nothing that anyone wrote"
    with scenarios {
  play(() => {
    var said = not_malczewski()
    (said.story, said.found.maker) = ("aardvark", "bittern")
    (Case { clerk, id, .. }, manager) = (december_case(said: said), manager_named("marta"))
    since = checkpoint()
    manager.send(Server.notes.add(id, "cormorant"))
    clerk.send(Server.messages.send(id, "dormouse"))
    clerk.send(attaching(id, name: "ermine.pdf"))
    manager.send(Server.decisions.decide(seen_by(manager, id), :rejected, "fieldfare"))
    manager.send(Server.decisions.reopen(seen_by(manager, id), "goshawk"))
    expect mails_to_basia(since) == 4

    for sent in since.outgoing_calls("MAIL") {
      expect sent.header("subject") == "News of your complaint"
      expect sent.body
        == "There's news of your complaint. To read it, sign in here:\n\nhttps://app.example/complaints/{id}\n"
      for word in [
        "aardvark", "bittern", "cormorant", "dormouse", "ermine", "fieldfare", "goshawk",
      ] {
        expect not sent.contains(word)
      }
    }
  })
}
