club,ruling
Cinder Lane,-6
Larkfield,barred
