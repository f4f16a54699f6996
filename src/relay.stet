// Hands each mail in the outbox to the mail relay.
import smtp
import server/backend
import server/jobs { Queue }
import server/mail
import ./mail_settings
import ./news { Letter }
import ./outbox { Bundles, Letters }
import ./state { database }

pub fn add_job(edit router: backend.Router) {
  // allow(mass-assignment): only `outbox.post` adds to this queue
  router.background(() => Letters {}.run_calls(database, :one_peer, job => send([job.value])))

  // allow(mass-assignment): only `outbox.post` adds to this queue
  router.background(() => Bundles {}.run_calls(database, :one_peer, job => send(job.value.letters)))
}

// If mail isn't set up, which account_mail.stet logs, letters are dropped so that they don't pile
// up.
fn send(queued: [Letter]) {
  (mailer, site_url) = (mail_settings.mailer(), mail_settings.site_url()) catch _ { return }
  member = database.members().get(queued[0].user_id) else return
  told = news.still_to_tell(database.state(), queued, member, Clock.now()) else return
  address = smtp.Address.parse_international(member.name) else return
  link: Href = if told.link is :verse(id) { "{site_url}/verses/{id}" } else { site_url }
  message = smtp.Mail {
    sender: smtp.Mailbox { name: "First Look", address: mailer.sender },
    to: [smtp.Mailbox { name: "", address }],
    subject: told.subject,
    text: "{told.text}\n\n{link}\n",
  }

  with mail.Transport = mailer.relay { jobs.require_sent(mail.try_send("", message)) }
}
