// Sends each person to the screen that they use most, unless they're still waiting to be let in.
import icons { Icon }
import router
import ../../src/account
import ./shell { Shell }

view HomeScreen() at "/" in Shell {
  live me = await Server.account.me()

  task go_on {
    restart on @me

    if @me.allowed.has(:manage) {
      router.replace("/desk")
    } else if @me.sings {
      router.replace("/singers/{@me.id}")
    } else if @me.allowed.has(:see_everyone) {
      router.replace("/readiness")
    }
  }

  if @me.allowed.is_empty() {
    <div class="empty">
      <Icon name={icons.hourglass}/>
      <h1>"Welcome, {@me.name}"</h1>
      <p>"You've joined. This page opens as soon as the secretary lets you in."</p>
    </div>
  }
}
