// The controls for a sniff.
import ./court
import ./smell { Group }

pub view SniffBar() {
  <div class="action-bar">
    <button class="ghost" disabled={not court.can_sniff} on.click={court.fill_booth(Group())}>
      "Empty the booth"
    </button>
    <button class="main-action" disabled={not court.can_sniff} on.click={court.sniff()}>
      "Sniff"
    </button>
  </div>
}
