// When papers comply with a credit. The files in this folder say that a second time, from the saved
// entries, for the checks to be proved against. Where they call the code, one slip would change
// both, so README.md names each such part as only tested. Don't add to those.
import time { Date }
import ../dossier { Dossier }
import ./blanks { is_filled_in }
import ./decisions { are_differences_kept }
import ./form { is_readable }
import ./harbors { ports_agree }
import ./particulars { are_all_issued_by, are_papers_in_order, is_in_time }
import ./sums { keeps_limits }

pub spec fn complies(dossier: Dossier, day: Date) -> Bool {
  is_readable(dossier)
    and is_filled_in(dossier)
    and is_in_time(dossier, day)
    and are_all_issued_by(dossier, day)
    and keeps_limits(dossier)
    and ports_agree(dossier)
    and are_differences_kept(dossier)
    and are_papers_in_order(dossier)
}
