// The mail with a link to choose a password, for someone who is invited or has forgotten theirs.
import calls
import logging
import server/mail
import server/members
import server/password_reset
import ./mail_settings { Mailer }

// Keeps someone from waiting for a mail that can't come.
pub fn check_can_send() {
  _ = read_settings() catch _ { fail calls.forbidden("This site can't send email yet.") }
}

fn read_settings() -> (Mailer, Href) { (mail_settings.mailer(), mail_settings.site_url()) }

// Sends the links to choose a password until the server stops.
pub fn send_links<D: members.Database>(database: D) {
  (mailer, site_url) = read_settings() catch e {
    logging.warn("nobody can be invited or reset a password, since mail can't be sent: {e}")
    return
  }

  with mail.Transport = mailer.relay {
    password_reset.mail_codes(
      mailer.sender.as_str(),
      database,
      code => link_text(site_url, code, "一小时内", "an hour"),
      subject: "重设密码 / Reset your password",
      invitation_text: code => link_text(site_url, code, "受邀后一周内", "a week of being invited"),
      invitation_subject: "邀请你使用新机型计件 / You're invited",
    )
  }
}

// A browser doesn't send what follows the # to any server, so the code stays out of access logs.
fn link_text(site_url: Href, code: Str, chinese_limit: Str, limit: Str) -> Text {
  link: Href = "{site_url}/reset#{code}"
  """
    {link}

    请在{chinese_limit}打开此链接设置密码。如果你没有预期收到这封邮件，请忽略。

    To choose a password, open that link within {limit}. If you didn't expect this email, ignore it.

    """
}
