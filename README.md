# Counting the Passersby

An HTTP service that arranges students' short pedestrian counts to overlap, so that streets counted at different hours can still be compared.
