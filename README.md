# xsupdate

Splices new levee surveys into the fixed-column cards of a HEC-2 river model.
