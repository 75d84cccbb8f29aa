// What stands beside any letter, to address it and to print or copy it.
import icons { Icon }
import page
import widgets/toasts
import ../desk
import ../rules/dossier { Dossier }
import ../rules/letters { Letter }
import ./card { Card }
import ./fields { Entries, TextField }

pub view BankCard(dossier: Dossier, letter: Letter) {
  <Card title="For the bank">
    <Entries dossier={dossier}>
      <TextField
        label="Presenting to"
        text={dossier.presenting_bank}
        hint="If it's blank, the issuing bank."
        on.change={desk.change(it => it.presenting_bank = value)}
      />
      <TextField
        label="Payment instructions"
        text={dossier.instructions}
        hint="Such as your account, and whom to call"
        on.change={desk.change(it => it.instructions = value)}
      />
    </Entries>
    <SendButtons letter={letter}/>
  </Card>
}

pub view SendButtons(letter: Letter) {
  <div class="row">
    <button class="primary" on.click={Window.print()}><Icon name={icons.printer}/>"Print"</button>
    <button on.click={copy_text(letter.plain_text())}>
      <Icon name={icons.clipboard}/>"Copy as text"
    </button>
  </div>
}

action copy_text(text: Text) {
  skip if running

  if await Clipboard.write(text) {
    toasts.show("The letter is copied.", kind: :success)
  } else {
    toasts.show("This browser wouldn't copy the letter.", kind: :error)
  }
}
