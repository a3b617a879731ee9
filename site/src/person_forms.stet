// The forms that invite someone, and that change their name, role and voice.
import editing { Draft }
import locale
import widgets/toasts
import ../../share/values { Voice }
import ../../src/people { Person, Profile }
import ../../src/roles { Role }
import ./form_parts { FormButtons, FormDialog }
import ./layout { Field }

pub view InviteDialog(on.close) {
  var draft = Draft<Profile>.blank().preset((edit new) => new.role.set(:singer))

  <FormDialog heading="Invite someone" on.close={on.close()}>
    <form
      edits={edit @draft}
      key={1}
      on.submit={
        await Server.people.invite(form)
        toasts.show("The invitation is on its way.", kind: :success)
        on.close()
      }
    >
      <Field label="Email" name="email" type="email" required autocomplete="off"/>
      <ProfileFields
        profile={edit @draft}
        is_me={false}
        if_blank="for today, or to keep the date from an earlier invitation"
      />
      <FormButtons verb="Invite" on.cancel={on.close()}/>
    </form>
  </FormDialog>
}

pub view ProfileDialog(person: Person, on.close) {
  var draft = Draft.of(person.profile)
    .preset((edit new) => if person.profile.role is :waiting { new.role.set(:singer) })
  live is_changed =
    (@draft.role.value(), @draft.voice.value()) != (some(person.profile.role), person.profile.voice)
  live will_sing =
    @draft.role.value() is some(:singer | :secretary) and @draft.voice.value() is not none
  live if_blank: Text = if @is_changed and person.last_since is some(date) {
    "to keep their earlier date, {locale.date(date)}"
  } else {
    "for today"
  }

  <FormDialog heading={person.email} on.close={on.close()}>
    <form
      edits={edit @draft}
      key={person.id}
      on.submit={
        await Server.people.update(person.id, form)
        on.close()
      }
    >
      <ProfileFields profile={edit @draft} is_me={person.is_me} if_blank={@if_blank}/>
      if person.profile.voice is not none or (@will_sing and person.last_since is not none) {
        <label>
          "Voice applies from"
          <input type="date" aria-label="Voice applies from" value={edit @draft.voice_from}/>
          <small>
            "To correct a mistake or a late entry. It replaces any changes of voice, and any time with no part, since that day. Leave it blank for the rehearsals that haven't begun."
          </small>
        </label>
      }
      <FormButtons on.cancel={on.close()}/>
    </form>
  </FormDialog>
}

view ProfileFields(edit profile: Draft<Profile>, is_me: Bool, if_blank: Str) {
  <Field label="Name" value={edit @profile.name} required autocomplete="off"/>
  <label>
    "Role"
    <select value={edit @profile.role} disabled={is_me}>
      for role in Role.all { <option value={role.name}>{role.label}</option> }
    </select>
  </label>
  if @profile.role.value() is some(:secretary) and not is_me {
    <p class="alert warning">
      "A secretary reads every reason, old ones too, and can demote you. Don't give this role to the conductor."
    </p>
  }
  if @profile.role.value() is some(:singer | :secretary) {
    <label>
      "Voice"
      <select value={edit @profile.voice}>
        <option value="">"None"</option>
        for voice in Voice.all { <option value={voice.name}>{voice.label}</option> }
      </select>
    </label>
    if @profile.voice.value() is not none {
      <label>
        "Singing since"
        <input type="date" aria-label="Singing since" value={edit @profile.since}/>
        <small>"Earlier rehearsals don't count for them. Leave it blank {if_blank}."</small>
      </label>
    }
  }
}
