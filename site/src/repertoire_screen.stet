// The concerts.
import ../../src/concerts
import ./layout { Field }
import ./shell { Shell }

view RepertoireScreen() at "/repertoire" in Shell {
  live listed = await Server.concerts.list()

  <h1>"Repertoire"</h1>
  for concert in @listed { <h2>{concert.details.title}</h2> }
  <form
    on.submit={
      _ = await Server.concerts.add(form)
      form.reset()
    }
  >
    <Field label="Title" name="title" required/>
    <Field label="Date" name="date" type="date" required/>
    <button class="primary">"Add a concert"</button>
  </form>
}
