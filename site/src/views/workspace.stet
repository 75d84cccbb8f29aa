// One credit, with a tab for each step of the work.
import icons { Icon }
import widgets/tabs
import ../desk
import ../navigation { Step }
import ../rules/dossier { Dossier }
import ../rules/examination { examine }
import ../rules/finding { Finding }
import ./credit_form { CreditForm }
import ./documents_form { DocumentsForm, open_sheet }
import ./earlier_form { EarlierForm }
import ./fields { Entries }
import ./files { CreditMenu }
import ./outcome { Outcome }
import ./progress { WithProgress }
import ./report { Report }
import ./status { FindingCount }

pub view Workspace(dossier: Dossier) {
  live findings = examine(dossier, desk.today)

  <header class="heading screen-only">
    <hgroup>
      <h1>{dossier.credit.title()}</h1>
      <p>{dossier.credit.buyer()}</p>
    </hgroup>
    <div class="row">
      <a class="button ghost" href="/" aria-label="All credits">
        <Icon name={icons.list}/><span class="wide-only">"All credits"</span>
      </a>
      <CreditMenu dossier={dossier}/>
    </div>
  </header>
  <tabs.Tabs
    id="steps"
    class="steps screen-only"
    aria-label="Steps"
    items={Step.all}
    selected={navigation.step}
    on.select={navigation.show(value)}
  >
    view label(step) {
      {step.label}
      if step == :check { <FindingCount findings={@findings}/> }
    }
  </tabs.Tabs>
  <tabs.Panel id="steps" class="stack">
    <OpenStep dossier={dossier} findings={@findings}/>
  </tabs.Panel>
}

view OpenStep(dossier: Dossier, findings: List<Finding>) {
  match navigation.step {
    :credit => <WithProgress dossier={dossier} findings={findings} place={:credit}>
      <Entries dossier={dossier}><CreditForm credit={dossier.credit}/></Entries>
    </WithProgress>
    :earlier => <WithProgress dossier={dossier} findings={findings} place={:earlier}>
      <Entries dossier={dossier}><EarlierForm dossier={dossier}/></Entries>
    </WithProgress>
    :documents => <WithProgress
      dossier={dossier}
      findings={findings}
      place={open_sheet(dossier.credit)}
    >
      <DocumentsForm dossier={dossier} findings={findings}/>
    </WithProgress>
    :check => <Report dossier={dossier} findings={findings}/>
    :letter => <Outcome dossier={dossier} findings={findings}/>
  }
}
