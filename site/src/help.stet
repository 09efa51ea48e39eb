// The button that explains the page.
import icons { Icon }
import widgets/dialog
import widgets/shortcuts
import ./commands
import ./ending { longest_phrase }
import ./session

pub view Help() {
  var is_open = false

  fn open() {
    session.pause()
    @is_open = true
  }

  <button class="ghost" aria-label="How it works" on.click={open()}>
    <Icon name={icons.info}/><span class="wide-only">"How it works"</span>
  </button>
  if @is_open {
    <dialog.Dialog aria-label="About rounds" on.close={@is_open = false}>
      <Explanation/>
      <footer><button class="primary" on.click={@is_open = false}>"Close"</button></footer>
    </dialog.Dialog>
  }
}

view Explanation() {
  <div class="explanation" tabindex="-1" autofocus>
    <h2>"One tune, four voices"</h2>
    <p>
      "Tap the keys, or use the middle row of your keyboard. "
      "Jay, Martin and Finch each sing everything you play, a few beats after the one before."
    </p>
    <p>
      "Before each beat, every key is checked against the notes that the birds are about to sing. "
      "The colors and warnings are for notes played on the beat. "
      "During a pause, they're for a key that you press right then."
    </p>
    <dl class="legend">
      <dt class="sweet">"● sweet"</dt>
      <dd>"Blends with every bird."</dd>
      <dt class="tense">"▲ tense"</dt>
      <dd>"A whole tone from one. Lovely in passing."</dd>
      <dt class="harsh">"✕ harsh"</dt>
      <dd>"A semitone or a tritone from one."</dd>
    </dl>
    <p>
      "The birds can also clash with each other, once they've shifted a note or turned it over."
    </p>
    <dl class="legend">
      <dt class="sweet warned"><span><Icon name={icons.zap}/>"4"</span></dt>
      <dd>
        "A striped key is a warning: play it, and two birds will clash that many beats later. "
        "If every key is harsh or striped, rest for a beat."
      </dd>
      <dt class="marked">"red band"</dt>
      <dd>
        "On the score, this marks a beat with a clash, past or still to come. "
        "The notes that clash are ringed, and joined by a jagged line."
      </dd>
    </dl>
    <p>
      "Played a wrong note? Take back removes your last one from every voice, as if you had rested. "
      "Press it again for the one before. It works after Finish too, until the last chord."
    </p>
    <p>
      "A round never stops by itself. Finish looks for a phrase of up to {longest_phrase} beats "
      "that lands all four voices on the home chord together, and plays it for you. "
      "It picks one whose notes never clash, and tells you if there's no such phrase."
    </p>
    <shortcuts.Sheet commands={commands.list}/>
  </div>
}
