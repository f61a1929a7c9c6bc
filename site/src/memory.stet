// What outlasts a night.
import ./rules/journey { Journey }
import ./rules/notebook { Notebook, notes_on }

pub var notebook = Notebook()

pub fn keep(journey: Journey) { @notebook.add(notes_on(journey)) }
