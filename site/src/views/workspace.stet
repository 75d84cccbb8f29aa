// One credit, with a tab for each step of the work.
import widgets/tabs
import ../navigation { Step }
import ../rules/dossier { Dossier }
import ./credit_form { CreditForm }
import ./documents_form { DocumentsForm }
import ./earlier_form { EarlierForm }

pub view Workspace(dossier: Dossier) {
  <header class="heading screen-only">
    <hgroup>
      <h1>{dossier.credit.title()}</h1>
      <p>{dossier.credit.buyer()}</p>
    </hgroup>
  </header>
  <tabs.Tabs
    id="steps"
    class="steps screen-only"
    aria-label="Steps"
    items={Step.all}
    selected={navigation.step}
    on.select={navigation.show(value)}
  >
    view label(step) { {step.label} }
  </tabs.Tabs>
  <tabs.Panel id="steps" class="stack">
    match navigation.step {
      :credit => <CreditForm credit={dossier.credit}/>
      :earlier => <EarlierForm dossier={dossier}/>
      :documents => <DocumentsForm dossier={dossier}/>
    }
  </tabs.Panel>
}
