// The sentence of findings, and whatever in the log puts them in doubt.
import ../logbook
import ../rules/wording

pub view Verdict() {
  <div role="status">
    <p class="verdict">
      "{wording.climb_sentence(logbook.studied)} {wording.stall_sentence(logbook.studied)}"
    </p>
    for notice in wording.notices(logbook.studied) {
      <p class="notice alert warning">{notice}</p>
    }
  </div>
}
