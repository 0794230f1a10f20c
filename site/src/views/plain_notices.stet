// Stet's own notices, such as that a save has failed, come with a button. These are just the words.
import notices { Notice, Notices }

pub view PlainNotices() {
  <Notices class="plain-notices" show={PlainNotice}/>
  <Notices status class="plain-notices" show={PlainNotice}/>
}

view PlainNotice(notice: Notice) {
  <p>{notice.text}</p>
}
