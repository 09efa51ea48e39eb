import notices
import widgets/toasts
import ./browser_speaker { BrowserSpeaker }
import ./caption { Caption }
import ./choices { Choices }
import ./help { Help }
import ./input
import ./keyboard { Keyboard }
import ./score { Score }
import ./speaker { Speaker }
import ./transport { Transport }

with Speaker = BrowserSpeaker {}

view Page() {
  <main
    id="page"
    class="dark"
    tabindex="-1"
    on.keydown={input.key_down_on_page(event)}
    on.keyup={input.key_up_on_page(event)}
  >
    <header>
      <hgroup>
        <h1>"A Round With Yourself"</h1>
        <p class="muted">"Play a tune, and three birds sing it after you."</p>
      </hgroup>
      <Help/>
    </header>
    <div class="stage"><Score/><Caption/></div>
    <Transport/>
    <Keyboard/>
    <Choices/>
    <toasts.ToastList class.below-strip={not notices.all.is_empty()}/>
  </main>
}
