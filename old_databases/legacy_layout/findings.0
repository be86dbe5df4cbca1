‚d#ΑfΑΨσDopenbΑζηΑζηYΑΨσEfiledbΑζηΑζηVqΑΨσFreviewbΑζηΑζη°³`