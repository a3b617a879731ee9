// The frame around the screens that need an account.
import ../../src/account
import ./layout { Layout }

pub view Shell(children: view()) in Layout {
  live name = await Server.account.my_name()

  <a href="/account">{@name}</a>
  <button on.click={Server.sign_out("/")}>"Sign out"</button>
  children()
}
