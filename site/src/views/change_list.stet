// What changes from one sound to another, whether they're neighbors or share a column.
import ../ipa/changes { Difference }

pub view ChangeList(differences: [Difference]) {
  <dl>
    for difference in differences {
      <div>
        <dt class="eyebrow">{difference.label}</dt>
        <dd><span class="muted">"{difference.from} → "</span><mark>{difference.to}</mark></dd>
      </div>
    }
  </dl>
}
