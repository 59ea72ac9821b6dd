// Where sorters open a lot.
import messages { translate }
import router
import ../../src/families
import ../../src/lot_record { Plastic }
import ../../src/lots
import ./layout { Field }
import ./parts { FamilyChoice, FormButtons, NumberField }
import ./shell { Shell }
import ./words { plastic_code }

view NewLotScreen() at "/new-lot" in Shell {
  live workshops = await Server.families.list()

  <title>{translate("Open a lot")}</title>
  <h1>{translate("Open a lot")}</h1>
  <form
    class="card short-form"
    on.submit={
      number = await Server.lots.open(form)
      router.push("/lots/{number}")
    }
  >
    <NumberField label={translate("Weight before sorting (kg)")} name="weight"/>
    <label>
      {translate("Plastic")}
      <select name="plastic">
        for plastic in Plastic.all {
          <option value={plastic.name}>{plastic_code(plastic)}</option>
        }
      </select>
    </label>
    <Field
      label={translate("Description")}
      name="description"
      placeholder={translate("Clear bottles from Zamalek")}
      required
    />
    <FamilyChoice
      label={translate("Who will wash it?")}
      name="washers_id"
      workshops={@workshops}
      trade={:washing}
    />
    <FamilyChoice
      label={translate("Who will make the pellets?")}
      name="pellet_makers_id"
      workshops={@workshops}
      trade={:pelleting}
    />
    <FormButtons label={translate("Open the lot")} on.cancel={router.push("/")}/>
  </form>
}
