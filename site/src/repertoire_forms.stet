// The forms that add or change a concert or a piece. Each adds one if it's given none.
import editing { Draft }
import ../../src/concerts { Concert }
import ../../src/pieces { ListedPiece }
import ./form_parts { FormButtons, FormDialog, VoiceBoxes }
import ./layout { Field }

pub view ConcertDialog(concert: Concert?, on.close) {
  var draft = Draft.of(concert?.details)

  <FormDialog
    heading={if concert is none { "New concert" } else { "Edit the concert" }}
    on.close={on.close()}
  >
    <form
      edits={edit @draft}
      key={concert?.id}
      on.submit={
        if concert is some(saved) {
          await Server.concerts.update(saved.id, form)
        } else {
          _ = await Server.concerts.add(form)
        }
        on.close()
      }
    >
      <Field label="Title" value={edit @draft.title} required/>
      <Field label="Date" type="date" value={edit @draft.date} required/>
      <FormButtons on.cancel={on.close()}/>
    </form>
  </FormDialog>
}

pub view PieceDialog(concert_id: Str, piece: ListedPiece?, on.close) {
  var draft = Draft.of(copy piece?.details)

  <FormDialog
    heading={if piece is none { "New piece" } else { "Edit the piece" }}
    on.close={on.close()}
  >
    <form
      edits={edit @draft}
      key={piece?.id}
      on.submit={
        if piece is some(saved) {
          await Server.pieces.update(saved.id, form)
        } else {
          _ = await Server.pieces.add(concert_id, form)
        }
        on.close()
      }
    >
      <Field label="Title" value={edit @draft.title} required/>
      <Field label="Composer" value={edit @draft.composer}/>
      <Field
        label="Rehearsals that each singer needs"
        type="number"
        value={edit @draft.needed}
        required
      />
      <VoiceBoxes legend="Sung by" voices={edit @draft.voices}/>
      <FormButtons on.cancel={on.close()}/>
    </form>
  </FormDialog>
}
