import ./incubator_form { IncubatorForm }
import ./opened

pub view OpenForm() {
  current = opened.current else return

  match current {
    :incubator(incubator) => <IncubatorForm key={incubator?.id} saved={incubator}/>
  }
}
