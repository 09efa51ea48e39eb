import widgets/toasts
import ./browser_speaker { BrowserSpeaker }
import ./caption { Caption }
import ./choices { Choices }
import ./keyboard { Keyboard }
import ./score { Score }
import ./speaker { Speaker }
import ./transport { Transport }

with Speaker = BrowserSpeaker {}

view Page() {
  <main class="dark" on.keydown={keyboard.key_down(event)} on.keyup={keyboard.key_up(event)}>
    <header>
      <h1>"A Round With Yourself"</h1>
      <p class="muted">"Play a tune, and three birds sing it after you."</p>
    </header>
    <div class="stage"><Score/><Caption/></div>
    <Transport/>
    <Keyboard/>
    <Choices/>
    <toasts.ToastList/>
  </main>
}
