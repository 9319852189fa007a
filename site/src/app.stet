import ./aiming
import ./controls { Controls }
import ./ending/parchment { Parchment }
import ./menu { Menu }
import ./scoreboard { Scoreboard }
import ./stage { Stage }

view Page() {
  <main class="room dark" on.keydown.escape={aiming.cancel()}>
    <header class="masthead"><h1>"The Dinner Table Border"</h1></header>
    <Scoreboard/>
    <Stage/>
    <Controls/>
    <Menu/>
    <Parchment/>
  </main>
}
