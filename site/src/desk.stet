// The project that's open, and its preview.
import storage
import ./preview { Preview }
import ./project { Project, example }

live saved = storage.slot("project", example())

pub live farm = @saved.value.farm
pub live plan = @saved.value.plan
pub live preview = Preview(@farm, @plan)
