// The field notebook, as the player reads it.
import icons { Icon }
import widgets/dialog
import ../rules/notebook { Feat, Notebook }

pub view NotebookDialog(book: Notebook, on.close) {
  <dialog.Sheet side={:right} aria-label="Field notebook" on.close={on.close()}>
    <header>
      <h2>"Field notebook"</h2><button class="small" on.click={on.close()}>"Close"</button>
    </header>
    <h3>"Things to try"</h3>
    <ul class="feats">
      for feat in Feat.all {
        <li class.done={book.feats.has(feat)}>
          <Icon name={if book.feats.has(feat) { icons.circle_check } else { icons.circle }}/>
          <div><strong>{feat.title}</strong><p>{feat.challenge}</p></div>
          if book.feats.get(feat) is some(year) { <small>"Year {year}"</small> }
        </li>
      }
    </ul>
    <h3>"The biggest voices"</h3>
    if book.champions.is_empty() { <p>"Each night's winner is written here at dawn."</p> }
    <ul class="champions">
      for i, one in book.champions.reversed() key i {
        <li>
          <div>
            <strong>{one.name}</strong>
            <p>"{one.size} mm, chosen by {one.mates.with_noun("female", "females")}"</p>
          </div>
          <small>"Year {one.year}"</small>
        </li>
      }
    </ul>
  </dialog.Sheet>
}
