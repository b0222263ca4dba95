// Tells a buyer by email that the desk has written, decided or settled. The mail only has a link,
// so the news itself stays behind their sign-in.
import error
import smtp
import server/backend { Tx }
import server/jobs
import server/mail
import server/members
import ./mail_settings { Mailer }
import ./state { database }

// Each job holds a complaint's id.
data NewsMails {}
NewsMails is jobs.Queue { name = "news" }

// Call this in the change that makes the news, so that a crash can't lose the mail.
pub fn queue(edit tx: Tx, buyer_id: Str, complaint_id: Str) {
  NewsMails {}.add(edit tx, buyer_id, complaint_id)
}

// Runs until the server stops. `account_mail.send_links` logs what's wrong with the settings.
pub fn send_all() {
  (mailer, site_url) = (mail_settings.mailer(), mail_settings.site_url()) catch _ { return }
  NewsMails {}.run_calls(database, :one_peer, job => send(mailer, site_url, job))
}

pub fn send(mailer: Mailer, site_url: Href, job: jobs.Job<Text>) {
  // The link is of no use to someone who can't sign in.
  claim before mail.try_send_smtp(_, _, _) {
    last members.Members.get returned some(reader) and not reader.disabled
  }

  // Mail isn't private, so it holds only these words and the link.
  claim before mail.try_send_smtp(_, _, sent) {
    sent.subject == "News of your complaint"
      and sent.text
        == "There's news of your complaint. To read it, sign in here:\n\n{link_to(site_url, job.value)}\n"
      and sent.html is none
      and sent.attachments.is_empty()
      and sent.headers.is_empty()
      and sent.sender.name == ""
      and sent.to.all(it => it.name == "")
      and sent.cc.is_empty()
      and sent.bcc.is_empty()
      and sent.reply_to.is_empty()
      and sent.message_id is none
  }

  about = database.state().complaints.get(job.value) else return
  buyer = database.members().get(about.buyer_id) else return
  if buyer.disabled { return }

  address =
    smtp.Address.parse_international(buyer.name) else fail jobs.give_up(error.other("bad address"))
  link = link_to(site_url, job.value)
  message = smtp.Mail {
    sender: smtp.Mailbox { name: "", address: mailer.sender },
    to: [smtp.Mailbox { name: "", address }],
    subject: "News of your complaint",
    text: "There's news of your complaint. To read it, sign in here:\n\n{link}\n",
  }

  jobs.require_sent(mail.try_send_smtp(mailer.relay, job.idempotency_key, message))
}

fn link_to(site_url: Href, complaint_id: Str) -> Href { "{site_url}/complaints/{complaint_id}" }
