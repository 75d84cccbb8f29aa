// Where the clerk is. It's kept in the address, so that Back and a reload both work.
import router

pub table Step | label: Str {
  credit       | "Credit"
}

pub live open_id = router.query("credit") else ""
pub live step = Step.from_name(router.query("step") else "") else :credit

pub fn open(id: Str, step: Step) { router.push("/?credit={id}&step={step.name}") }

pub fn show(step: Step) { open(@open_id, step) }
