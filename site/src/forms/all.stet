import ./check_form { CheckForm }
import ./hatch_forms { HatchForm, TransferForm }
import ./incubator_form { IncubatorForm }
import ./open_sheet
import ./opened
import ./program_form { ProgramForm }
import ./round_sheet { RoundSheet }
import ./setting_sheet { SettingSheet }
import ./tray_form { TrayForm }

pub view OpenForm() {
  current = opened.current else return

  match current {
    :incubator(incubator) => <IncubatorForm key={incubator?.id} saved={incubator}/>
    :tray(tray) => <TrayForm key={tray?.id} saved={tray}/>
    :check(tray, visit) => <CheckForm key={tray.id} tray={tray} visit={visit}/>
    :transfer(tray) => <TransferForm key={tray.id} tray={tray}/>
    :hatch(tray) => <HatchForm key={tray.id} tray={tray}/>
    :program(_) => <ProgramForm/>
  }
}

pub view OpenSheet() {
  current = open_sheet.current else return

  match current {
    :round(round) => <RoundSheet round={round}/>
    :setting(trays) => <SettingSheet sheet={trays}/>
  }
}
