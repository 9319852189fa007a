import icons { Icon }
import ./controls { Controls }
import ./ending/parchment { Parchment }
import ./house_rules { HouseRules }
import ./invitation { Invitation }
import ./menu { Menu }
import ./place_card { PlaceCard }
import ./play
import ./players
import ./presses
import ./scoreboard { Scoreboard }
import ./sound
import ./speaker { Speaker, WebAudio }
import ./stage { Stage }
import ./tally { Tally }

with Speaker = WebAudio {}

view Page() {
  var is_inviting = false
  var shows_rules = false

  <main
    class="room dark"
    class.in-match={play.series.is_match()}
    on.keydown.escape={presses.call_off_drag()}
    on.pointerdown={presses.press_page(event)}
    on.pointerup={sound.wake()}
    on.keyup={sound.wake()}
  >
    <header class="masthead">
      <h1>"The Dinner Table Border"</h1>
      <button class="ghost" aria-pressed={sound.is_on} on.click={sound.toggle()}>
        <Icon name={if sound.is_on { icons.volume_2 } else { icons.volume_x }}/><span>"Sound"</span>
      </button>
      <button class="ghost" on.click={@shows_rules = true}>
        <Icon name={icons.book_open}/><span>"House rules"</span>
      </button>
      <button class="ghost" on.click={@is_inviting = true}>
        <Icon name={icons.utensils}/><span>"New dinner"</span>
      </button>
    </header>
    if play.series.is_match() { <Tally/> }
    <Scoreboard/>
    <Stage/>
    <Controls/>
    <Menu/>
    <Parchment/>
    if players.asked is some(family) { <PlaceCard family={family}/> }
    if @shows_rules { <HouseRules on.close={@shows_rules = false}/> }
    if @is_inviting { <Invitation on.close={@is_inviting = false}/> }
  </main>
}
