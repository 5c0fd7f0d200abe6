# Job Runtime Anomaly Flagger

An HTTP service that flags batch job runs which took far longer, or far shorter, than usual.
