// The warning that some timbers can't be freed by cuts that go right through.
import ../drawing/wording
import ../state/workshop

pub view LockWarning() {
  if not workshop.locked_groups.is_empty() {
    <div class="alert warning locks" role="alert">
      for index, group in workshop.locked_groups key index {
        <p><strong>{wording.lock_sentence(group)}</strong></p>
      }
      <p>"To free them, a saw has to stop in a cut."</p>
    </div>
  }
}
