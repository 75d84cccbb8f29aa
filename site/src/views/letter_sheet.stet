// A letter, as it's printed.
import extra/data_table { column }
import ../rules/amendment { Request }
import ../rules/dates
import ../rules/letters { Enclosed, Letter, Noted, declaration_lead }

pub view LetterSheet(letter: Letter) {
  <article class="letter light">
    <header>
      <p>{letter.sender}</p>
      <h2>{letter.title}</h2>
    </header>
    <div class="addressing">
      <p>"To: " <strong>{letter.recipient}</strong></p>
      <p>{dates.show(letter.date)}</p>
    </div>
    <dl class="facts">
      for (name, value) in letter.facts key name {
        <dt>{name}</dt>
        <dd>{value}</dd>
      }
    </dl>
    <p>{letter.opening}</p>
    match letter.body {
      :documents(lines) => <Schedule lines={lines}/>
      :requests(requests) => <Requests requests={requests}/>
      :to_waive(discrepancies) => <Discrepancies discrepancies={discrepancies}/>
      :declaration(lines, discrepancies) => {
        <Schedule lines={lines}/>
        <p>{declaration_lead}</p>
        <Discrepancies discrepancies={discrepancies}/>
      }
    }
    <p>{letter.closing}</p>
    <footer>
      <p>"Yours faithfully,"</p>
      <p class="signature">"Authorized signature and company stamp"</p>
    </footer>
  </article>
}

view Schedule(lines: List<Enclosed>) {
  live columns = [
    column("name", "Document", sortable: false, cell_class: "wrap"),
    column("number", "Number", sortable: false),
    column("originals", "Originals", sortable: false),
    column("copies", "Copies", sortable: false),
  ]
  live table = data_table.table(lines, one => "{one.line}", @columns, is_paged: false)

  <data_table.Table table={@table} label="Documents enclosed"/>
}

view Requests(requests: List<Request>) {
  <ol>
    for at, request in requests key at {
      <li>
        <h3>"Field {request.field}, {request.name}"</h3>
        <dl>
          <dt>"Now reads"</dt>
          <dd>{request.now_reads}</dd>
          <dt>"Should read"</dt>
          <dd><strong>{request.should_read}</strong></dd>
        </dl>
        if request.note != "" { <p>{request.note}</p> }
      </li>
    }
  </ol>
}

view Discrepancies(discrepancies: List<Noted>) {
  <ol>
    for at, noted in discrepancies key at {
      <li>
        <h3>{noted.statement.title}</h3>
        <dl>
          for (name, value) in noted.rows() key name {
            <dt>{name}</dt>
            <dd>{value}</dd>
          }
        </dl>
      </li>
    }
  </ol>
}
