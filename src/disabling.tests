// Disabling a buyer who has complained.
import test_tabs
import server/scenarios { becomes_true, checkpoint, set_peer, wait }
import ./account { signed_in }
import ./main { play }
import ./messages
import ./people { id_of }
import ./stages { Case, december_case, manager_named }
import ./steps { decide_as }

with scenarios, test_tabs

const cant_sign_in =
  "basia can't sign in and gets no mail from here, so send them the answer another way."

test "a clerk can't disable a buyer until their complaint is closed" {
  play(() => {
    Case { buyer, clerk, id, .. } = december_case()
    disabling = Server.people.set_disabled(id_of(clerk, "basia"), true)
    expect clerk.send(disabling) fails e
      and e.kind is :forbidden
      and e.message.contains("open complaint")
    expect signed_in("basia").send(Server.account.me()).name == "basia"

    decide_as(manager_named("marta"), id, :rejected)
    clerk.send(disabling)
    expect buyer.send(Server.account.me()) fails e and e.kind is :signed_out
  })
}

test "a disabled buyer is mailed no news, and the staff are told to answer another way" {
  play(() => {
    (Case { clerk, id, .. }, manager) = (december_case(), manager_named("marta"))
    (buyer_id, tab) = (id_of(clerk, "basia"), clerk.open_tab("/complaints/{id}"))
    expect not tab.is_visible(cant_sign_in)
    manager.send(Server.people.set_disabled(buyer_id, true))
    since = checkpoint()
    decide_as(manager, id, :rejected)
    wait(1m)
    expect since.outgoing_calls("MAIL").is_empty()
    expect tab.is_visible(cant_sign_in) and tab.is_visible("The complaint is rejected")

    manager.send(Server.people.set_disabled(buyer_id, false))
    expect becomes_true(15s, () => not tab.is_visible(cant_sign_in))
    expect since.outgoing_calls("MAIL").is_empty()
    clerk.send(Server.messages.send(id, "Welcome back."))
    expect becomes_true(1m, () => since.outgoing_calls("MAIL basia@example.com").size == 1)
    clerk.send(Server.people.set_disabled(buyer_id, true))
  })
}

test "news that was still waiting for the relay isn't mailed once its buyer is disabled" {
  play(() => {
    (Case { clerk, id, .. }, is_disabled) = (december_case(), each(true, false))
    set_peer("smtp", :down)
    clerk.send(Server.messages.send(id, "Soon."))
    wait(5s)
    signed_in("admin").send(Server.people.set_disabled(id_of(clerk, "basia"), is_disabled))
    since = checkpoint()
    set_peer("smtp", :ok)
    wait(5m)
    expect since.outgoing_calls("MAIL").size == if is_disabled { 0 } else { 1 }
  })
}
