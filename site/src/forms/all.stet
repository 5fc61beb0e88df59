import ./check_form { CheckForm }
import ./hatch_forms { HatchForm, TransferForm }
import ./incubator_form { IncubatorForm }
import ./open_sheet
import ./opened
import ./program_form { ProgramForm }
import ./round_sheet { RoundSheet }
import ./setting_sheet { SettingSheet }
import ./tray_form { TrayForm }

pub view OpenForm() {
  current = opened.current else return

  match current {
    :incubator(incubator) => <IncubatorForm key={incubator?.id} saved={incubator}/>
    :tray(batch) => <TrayForm key={batch?.id} saved={batch}/>
    :check(batch, visit) => <CheckForm key={batch.id} batch={batch} visit={visit}/>
    :transfer(batch) => <TransferForm key={batch.id} batch={batch}/>
    :hatch(batch) => <HatchForm key={batch.id} batch={batch}/>
    :program(_) => <ProgramForm/>
  }
}

pub view OpenSheet() {
  current = open_sheet.current else return

  match current {
    :round(round) => <RoundSheet round={round}/>
    :setting(trays) => <SettingSheet sheet={trays}/>
  }
}
