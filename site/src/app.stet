import ./picture/scene { Scene }
import ./play

view Page() {
  <main class="room dark">
    <header class="masthead"><h1>"The Dinner Table Border"</h1></header>
    <div class="stage">
      <Scene dinner={play.game.dinner} survey={play.survey} treaty={play.treaty}/>
    </div>
  </main>
}
