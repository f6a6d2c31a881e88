// Where Mama invites her children and lets them in.
import avatar { Avatar }
import browser
import icons { Icon }
import router
import widgets/dialog
import widgets/toasts
import ../../src/children { Applicant, Member }
import ../../src/family
import ./layout { Field, Shell }

view FamilyScreen() at "/family" in Shell {
  live roster = await Server.children.roster()

  <title>"Your family"</title>
  <header>
    <hgroup>
      <h1>"Your family"</h1>
      <p>"Each child has a wish list, and an even share of the box."</p>
    </hgroup>
  </header>
  <div class="pair">
    <div class="part">
      if not @roster.applicants.is_empty() {
        <h2>"Asking to join"</h2>
        <ul class="list card applicants">
          for applicant in @roster.applicants { <ApplicantRow applicant={applicant}/> }
        </ul>
      }
      <h2>"Children"</h2>
      if @roster.members.is_empty() { <NoChildren/> }
      <ul class="list members">
        for member in @roster.members { <MemberRow member={member}/> }
      </ul>
    </div>
    <div class="stack">
      <Invitation code={@roster.code}/>
      <LittleOneForm/>
    </div>
  </div>
}

view ApplicantRow(applicant: Applicant) {
  <li>
    <div class="who">{applicant.name} <small>{applicant.email}</small></div>
    <span class="row end">
      <button
        class="ghost"
        aria-label="Turn down {applicant.name}"
        on.click={await Server.children.turn_down(applicant.id)}
      >
        "Turn down"
      </button>
      <button
        class="primary"
        aria-label="Let in {applicant.name}"
        on.click={await Server.children.let_in(applicant.id)}
      >
        "Let in"
      </button>
    </span>
  </li>
}

view MemberRow(member: Member) {
  fn remove() {
    detail = "Their wish list will be deleted, and they won't see your boxes any more."
    if await dialog.confirm(
      "Remove {member.name}?",
      detail,
      accept: "Remove",
      is_destructive: true,
    ) {
      await Server.children.remove(member.id)
    }
  }

  <li>
    <Avatar name={member.name}/>
    <div>
      <b>{member.name}</b>
      <small>
        if member.is_little { "You keep their list" } else { "Keeps their own list" }
      </small>
    </div>
    if member.is_little {
      <a class="button ghost" href="/wishes/{member.id}" aria-label="Edit wishes for {member.name}">
        "Wishes"
      </a>
    }
    <button class="ghost" aria-label="Remove {member.name}" on.click={await remove()}>
      "Remove"
    </button>
  </li>
}

view NoChildren() {
  fn delete_family() {
    detail = "Everything that you've listed will go too."
    if await dialog.confirm("Delete this family?", detail, accept: "Delete", is_destructive: true) {
      await Server.family.delete()
      router.replace("/")
    }
  }

  <div class="empty">
    <p>"Nobody is here yet. Send your children the code."</p>
    <button class="link" on.click={await delete_family()}>
      "I started this family by mistake"
    </button>
  </div>
}

view Invitation(code: Str) {
  fn copy_link() {
    if await Clipboard.write("{window.origin}/?code={code}") {
      toasts.show("Copied. Paste it in your family's chat.", kind: :success)
    } else {
      toasts.show("The link couldn't be copied. Send them the code instead.", kind: :error)
    }
  }

  <div class="card stack">
    <h2>"Invite your children"</h2>
    <p class="muted">"They create an account and enter this code. Then you let them in here."</p>
    <div class="row">
      <b class="family-code">{code}</b>
      <button class="end" on.click={await copy_link()}>
        <Icon name={icons.link}/>"Copy a link"
      </button>
    </div>
  </div>
}

view LittleOneForm() {
  <form
    class="card"
    on.submit={
      _ = await Server.children.add_little_one(form)
      form.reset()
    }
  >
    <h2>"Too young for an account?"</h2>
    <p class="muted">"A little one gets the same share, and you keep their list for them."</p>
    <Field label="Little one's name" name="name" autocomplete="off" required/>
    <button>"Add little one"</button>
  </form>
}
