{"details":{"title":"Kettle Creek Road","mill":"Tamarack Mill","owner":"Kettle Forest Trust","cycle":"quarterly","days_to_pay":30},"road":{"stretches":[{"id":0,"name":"Mill Road"},{"id":1,"name":"Kettle Bridge","parent":0},{"id":2,"name":"North Fork","parent":1,"site":"Heron Flats"},{"id":3,"name":"Raven Ridge","parent":2,"site":"Block 14"},{"id":4,"name":"Burnt Spur","parent":2},{"id":5,"name":"Lakeshore","parent":1,"site":"Loon Lake"},{"id":6,"name":"South Fork","parent":0},{"id":7,"name":"Quarry Hill","parent":6,"site":"Block 9"},{"id":8,"name":"Moss Hollow","parent":6,"site":"Fern Gully"}],"moves":[{"stretch":5,"date":"2026-11-16","parent":6}]},"haulers":[{"id":0,"name":"Alder & Sons"},{"id":1,"name":"Boreal Freight"},{"id":2,"name":"Cedar Line"},{"id":3,"name":"Dunmore Timber"}],"costs":[{"id":0,"date":"2026-07-08","stretch":0,"work":"Dust control","kind":"upkeep","amount":1850.00,"invoice":"2610","spread_over":1},{"id":1,"date":"2026-08-12","stretch":0,"work":"Summer grading","kind":"wear","amount":3120.00,"invoice":"2617","spread_over":1},{"id":2,"date":"2026-08-20","stretch":1,"work":"Bridge inspection","kind":"upkeep","amount":950.00,"invoice":"2624","spread_over":1},{"id":3,"date":"2026-09-02","stretch":5,"work":"Pothole patching","kind":"wear","amount":780.00,"paid_by":1,"invoice":"2631","spread_over":1},{"id":4,"date":"2026-09-15","stretch":6,"work":"Brush cutting","kind":"upkeep","amount":1100.00,"invoice":"2638","spread_over":1},{"id":5,"date":"2026-09-22","stretch":8,"work":"Reopening the ditches","kind":"upkeep","amount":1375.00,"invoice":"2645","spread_over":1},{"id":6,"date":"2026-10-01","stretch":1,"work":"Steel girders","kind":{"bridge":46.00},"amount":14800.00,"invoice":"2652","spread_over":4},{"id":7,"date":"2026-10-09","stretch":2,"work":"Culvert replacement","kind":"upkeep","amount":2450.00,"paid_by":0,"invoice":"2659","spread_over":1},{"id":8,"date":"2026-10-20","stretch":0,"work":"Autumn grading","kind":"wear","amount":6480.00,"invoice":"2666","spread_over":1},{"id":9,"date":"2026-10-21","stretch":1,"work":"Grading the approaches","kind":"wear","amount":1730.50,"invoice":"2673","spread_over":1},{"id":10,"date":"2026-10-27","stretch":4,"work":"Washout repair","kind":"upkeep","amount":1260.00,"invoice":"2680","spread_over":1},{"id":11,"date":"2026-11-04","stretch":3,"work":"Gravel on the switchbacks","kind":"wear","amount":3900.00,"paid_by":1,"invoice":"2687","spread_over":1},{"id":12,"date":"2026-11-10","stretch":6,"work":"Grading","kind":"wear","amount":2875.25,"invoice":"2694","spread_over":1},{"id":13,"date":"2026-11-13","stretch":2,"work":"Grading","kind":"wear","amount":2210.00,"invoice":"2701","spread_over":1},{"id":14,"date":"2026-11-18","stretch":8,"work":"Slide clearing","kind":"upkeep","amount":1640.00,"paid_by":3,"invoice":"2708","spread_over":1},{"id":15,"date":"2026-11-24","stretch":5,"work":"Rut repair","kind":"wear","amount":1185.00,"invoice":"2715","spread_over":1},{"id":16,"date":"2026-12-03","stretch":7,"work":"Ditch cleaning","kind":"upkeep","amount":890.00,"invoice":"2722","spread_over":1},{"id":17,"date":"2026-12-15","stretch":0,"work":"Snow plowing and signs","kind":"upkeep","amount":3250.00,"invoice":"2729","spread_over":1}],"loads":[{"id":0,"date":"2026-07-06","hauler":0,"start":2,"timber":24.00,"gross":39.00,"ticket":"4001"},{"id":1,"date":"2026-07-10","hauler":0,"start":2,"timber":27.70,"gross":42.70,"ticket":"4002"},{"id":20,"date":"2026-07-13","hauler":1,"start":5,"timber":39.20,"gross":59.20,"ticket":"4003"},{"id":2,"date":"2026-07-14","hauler":0,"start":2,"timber":27.30,"gross":42.30,"ticket":"4004"},{"id":3,"date":"2026-07-18","hauler":0,"start":2,"timber":26.90,"gross":41.90,"ticket":"4005"},{"id":21,"date":"2026-07-18","hauler":1,"start":5,"timber":42.90,"gross":62.90,"ticket":"4006"},{"id":4,"date":"2026-07-22","hauler":0,"start":2,"timber":26.50,"gross":41.50,"ticket":"4007"},{"id":22,"date":"2026-07-23","hauler":1,"start":5,"timber":42.50,"gross":62.50,"ticket":"4008"},{"id":5,"date":"2026-07-26","hauler":0,"start":2,"timber":26.10,"gross":41.10,"ticket":"4009"},{"id":23,"date":"2026-07-28","hauler":1,"start":5,"timber":42.10,"gross":62.10,"ticket":"4010"},{"id":6,"date":"2026-07-30","hauler":0,"start":2,"timber":25.70,"gross":40.70,"ticket":"4011"},{"id":24,"date":"2026-08-02","hauler":1,"start":5,"timber":41.70,"gross":61.70,"ticket":"4012"},{"id":7,"date":"2026-08-03","hauler":0,"start":2,"timber":25.30,"gross":40.30,"ticket":"4013"},{"id":35,"date":"2026-08-03","hauler":2,"start":7,"timber":29.40,"gross":46.40,"ticket":"4014"},{"id":36,"date":"2026-08-06","hauler":2,"start":7,"timber":29.00,"gross":46.00,"ticket":"4015"},{"id":8,"date":"2026-08-07","hauler":0,"start":2,"timber":24.90,"gross":39.90,"ticket":"4016"},{"id":25,"date":"2026-08-07","hauler":1,"start":5,"timber":41.30,"gross":61.30,"ticket":"4017"},{"id":37,"date":"2026-08-09","hauler":2,"start":7,"timber":28.60,"gross":45.60,"ticket":"4018"},{"id":9,"date":"2026-08-11","hauler":0,"start":2,"timber":24.50,"gross":39.50,"ticket":"4019"},{"id":26,"date":"2026-08-12","hauler":1,"start":5,"timber":40.90,"gross":60.90,"ticket":"4020"},{"id":38,"date":"2026-08-12","hauler":2,"start":7,"timber":28.20,"gross":45.20,"ticket":"4021"},{"id":10,"date":"2026-08-15","hauler":0,"start":2,"timber":24.10,"gross":39.10,"ticket":"4022"},{"id":39,"date":"2026-08-15","hauler":2,"start":7,"timber":27.80,"gross":44.80,"ticket":"4023"},{"id":27,"date":"2026-08-17","hauler":1,"start":5,"timber":40.50,"gross":60.50,"ticket":"4024"},{"id":40,"date":"2026-08-18","hauler":2,"start":7,"timber":27.40,"gross":44.40,"ticket":"4025"},{"id":11,"date":"2026-08-19","hauler":0,"start":2,"timber":27.80,"gross":42.80,"ticket":"4026"},{"id":41,"date":"2026-08-21","hauler":2,"start":7,"timber":27.00,"gross":44.00,"ticket":"4027"},{"id":28,"date":"2026-08-22","hauler":1,"start":5,"timber":40.10,"gross":60.10,"ticket":"4028"},{"id":12,"date":"2026-08-23","hauler":0,"start":2,"timber":27.40,"gross":42.40,"ticket":"4029"},{"id":42,"date":"2026-08-24","hauler":2,"start":7,"timber":30.70,"gross":47.70,"ticket":"4030"},{"id":13,"date":"2026-08-27","hauler":0,"start":2,"timber":27.00,"gross":42.00,"ticket":"4031"},{"id":29,"date":"2026-08-27","hauler":1,"start":5,"timber":39.70,"gross":59.70,"ticket":"4032"},{"id":43,"date":"2026-08-27","hauler":2,"start":7,"timber":30.30,"gross":47.30,"ticket":"4033"},{"id":44,"date":"2026-08-30","hauler":2,"start":7,"timber":29.90,"gross":46.90,"ticket":"4034"},{"id":14,"date":"2026-08-31","hauler":0,"start":2,"timber":26.60,"gross":41.60,"ticket":"4035"},{"id":30,"date":"2026-09-01","hauler":1,"start":5,"timber":39.30,"gross":59.30,"ticket":"4036"},{"id":45,"date":"2026-09-02","hauler":2,"start":7,"timber":29.50,"gross":46.50,"ticket":"4037"},{"id":15,"date":"2026-09-04","hauler":0,"start":2,"timber":26.20,"gross":41.20,"ticket":"4038"},{"id":46,"date":"2026-09-05","hauler":2,"start":7,"timber":29.10,"gross":46.10,"ticket":"4039"},{"id":31,"date":"2026-09-06","hauler":1,"start":5,"timber":43.00,"gross":63.00,"ticket":"4040"},{"id":16,"date":"2026-09-08","hauler":0,"start":2,"timber":25.80,"gross":40.80,"ticket":"4041"},{"id":47,"date":"2026-09-08","hauler":2,"start":7,"timber":28.70,"gross":45.70,"ticket":"4042"},{"id":32,"date":"2026-09-11","hauler":1,"start":5,"timber":42.60,"gross":62.60,"ticket":"4043"},{"id":48,"date":"2026-09-11","hauler":2,"start":7,"timber":28.30,"gross":45.30,"ticket":"4044"},{"id":17,"date":"2026-09-12","hauler":0,"start":2,"timber":25.40,"gross":40.40,"ticket":"4045"},{"id":49,"date":"2026-09-14","hauler":2,"start":7,"timber":27.90,"gross":44.90,"ticket":"4046"},{"id":18,"date":"2026-09-16","hauler":0,"start":2,"timber":25.00,"gross":40.00,"ticket":"4047"},{"id":33,"date":"2026-09-16","hauler":1,"start":5,"timber":42.20,"gross":62.20,"ticket":"4048"},{"id":50,"date":"2026-09-17","hauler":2,"start":7,"timber":27.50,"gross":44.50,"ticket":"4049"},{"id":19,"date":"2026-09-20","hauler":0,"start":2,"timber":24.60,"gross":39.60,"ticket":"4050"},{"id":51,"date":"2026-09-20","hauler":2,"start":7,"timber":27.10,"gross":44.10,"ticket":"4051"},{"id":34,"date":"2026-09-21","hauler":1,"start":5,"timber":41.80,"gross":61.80,"ticket":"4052"},{"id":52,"date":"2026-09-23","hauler":2,"start":7,"timber":30.80,"gross":47.80,"ticket":"4053"},{"id":53,"date":"2026-10-02","hauler":0,"start":2,"timber":27.40,"gross":42.40,"ticket":"4054"},{"id":76,"date":"2026-10-05","hauler":1,"start":3,"timber":41.40,"gross":61.40,"ticket":"4055"},{"id":102,"date":"2026-10-07","hauler":2,"start":5,"timber":27.20,"gross":44.20,"ticket":"4056"},{"id":54,"date":"2026-10-08","hauler":0,"start":2,"timber":27.00,"gross":42.00,"ticket":"4057"},{"id":77,"date":"2026-10-08","hauler":1,"start":3,"timber":41.00,"gross":61.00,"ticket":"4058"},{"id":78,"date":"2026-10-11","hauler":1,"start":3,"timber":40.60,"gross":60.60,"ticket":"4059"},{"id":103,"date":"2026-10-11","hauler":2,"start":5,"timber":30.90,"gross":47.90,"ticket":"4060"},{"id":55,"date":"2026-10-14","hauler":0,"start":2,"timber":26.60,"gross":41.60,"ticket":"4061"},{"id":79,"date":"2026-10-14","hauler":1,"start":3,"timber":40.20,"gross":60.20,"ticket":"4062"},{"id":126,"date":"2026-10-14","hauler":3,"start":8,"timber":17.90,"gross":28.90,"ticket":"4063"},{"id":104,"date":"2026-10-15","hauler":2,"start":5,"timber":30.50,"gross":47.50,"ticket":"4064"},{"id":80,"date":"2026-10-17","hauler":1,"start":3,"timber":39.80,"gross":59.80,"ticket":"4065"},{"id":127,"date":"2026-10-18","hauler":3,"start":8,"timber":17.50,"gross":28.50,"ticket":"4066"},{"id":67,"date":"2026-10-19","hauler":0,"start":7,"timber":25.90,"gross":40.90,"ticket":"4067"},{"id":105,"date":"2026-10-19","hauler":2,"start":5,"timber":30.10,"gross":47.10,"ticket":"4068"},{"id":56,"date":"2026-10-20","hauler":0,"start":2,"timber":26.20,"gross":41.20,"ticket":"4069"},{"id":81,"date":"2026-10-20","hauler":1,"start":3,"timber":39.40,"gross":59.40,"ticket":"4070"},{"id":128,"date":"2026-10-22","hauler":3,"start":8,"timber":17.10,"gross":28.10,"ticket":"4071"},{"id":82,"date":"2026-10-23","hauler":1,"start":3,"timber":39.00,"gross":59.00,"ticket":"4072"},{"id":106,"date":"2026-10-23","hauler":2,"start":5,"timber":29.70,"gross":46.70,"ticket":"4073"},{"id":57,"date":"2026-10-26","hauler":0,"start":2,"timber":25.80,"gross":40.80,"ticket":"4074"},{"id":68,"date":"2026-10-26","hauler":0,"start":7,"timber":25.50,"gross":40.50,"ticket":"4075"},{"id":83,"date":"2026-10-26","hauler":1,"start":3,"timber":42.70,"gross":62.70,"ticket":"4076"},{"id":129,"date":"2026-10-26","hauler":3,"start":8,"timber":16.70,"gross":27.70,"ticket":"4077"},{"id":107,"date":"2026-10-27","hauler":2,"start":5,"timber":29.30,"gross":46.30,"ticket":"4078"},{"id":84,"date":"2026-10-29","hauler":1,"start":3,"timber":42.30,"gross":62.30,"ticket":"4079"},{"id":130,"date":"2026-10-30","hauler":3,"start":8,"timber":16.30,"gross":27.30,"ticket":"4080"},{"id":108,"date":"2026-10-31","hauler":2,"start":5,"timber":28.90,"gross":45.90,"ticket":"4081"},{"id":58,"date":"2026-11-01","hauler":0,"start":2,"timber":25.40,"gross":40.40,"ticket":"4082"},{"id":85,"date":"2026-11-01","hauler":1,"start":3,"timber":41.90,"gross":61.90,"ticket":"4083"},{"id":69,"date":"2026-11-02","hauler":0,"start":7,"timber":25.10,"gross":40.10,"ticket":"4084"},{"id":118,"date":"2026-11-02","hauler":2,"start":7,"timber":29.00,"gross":46.00,"ticket":"4085"},{"id":131,"date":"2026-11-03","hauler":3,"start":8,"timber":15.90,"gross":26.90,"ticket":"4086"},{"id":86,"date":"2026-11-04","hauler":1,"start":3,"timber":41.50,"gross":61.50,"ticket":"4087"},{"id":109,"date":"2026-11-04","hauler":2,"start":5,"timber":28.50,"gross":45.50,"ticket":"4088"},{"id":59,"date":"2026-11-07","hauler":0,"start":2,"timber":25.00,"gross":40.00,"ticket":"4089"},{"id":87,"date":"2026-11-07","hauler":1,"start":3,"timber":41.10,"gross":61.10,"ticket":"4090"},{"id":119,"date":"2026-11-07","hauler":2,"start":7,"timber":28.60,"gross":45.60,"ticket":"4091"},{"id":132,"date":"2026-11-07","hauler":3,"start":8,"timber":15.50,"gross":26.50,"ticket":"4092"},{"id":110,"date":"2026-11-08","hauler":2,"start":5,"timber":28.10,"gross":45.10,"ticket":"4093"},{"id":70,"date":"2026-11-09","hauler":0,"start":7,"timber":24.70,"gross":39.70,"ticket":"4094"},{"id":88,"date":"2026-11-10","hauler":1,"start":3,"timber":40.70,"gross":60.70,"ticket":"4095"},{"id":133,"date":"2026-11-11","hauler":3,"start":8,"timber":15.10,"gross":26.10,"ticket":"4096"},{"id":111,"date":"2026-11-12","hauler":2,"start":5,"timber":27.70,"gross":44.70,"ticket":"4097"},{"id":120,"date":"2026-11-12","hauler":2,"start":7,"timber":28.20,"gross":45.20,"ticket":"4098"},{"id":60,"date":"2026-11-13","hauler":0,"start":2,"timber":24.60,"gross":39.60,"ticket":"4099"},{"id":89,"date":"2026-11-13","hauler":1,"start":3,"timber":40.30,"gross":60.30,"ticket":"4100"},{"id":134,"date":"2026-11-15","hauler":3,"start":8,"timber":18.80,"gross":29.80,"ticket":"4101"},{"id":71,"date":"2026-11-16","hauler":0,"start":7,"timber":24.30,"gross":39.30,"ticket":"4102"},{"id":90,"date":"2026-11-16","hauler":1,"start":3,"timber":39.90,"gross":59.90,"ticket":"4103"},{"id":112,"date":"2026-11-16","hauler":2,"start":5,"timber":27.30,"gross":44.30,"ticket":"4104"},{"id":121,"date":"2026-11-17","hauler":2,"start":7,"timber":27.80,"gross":44.80,"ticket":"4105"},{"id":61,"date":"2026-11-19","hauler":0,"start":2,"timber":24.20,"gross":39.20,"ticket":"4106"},{"id":91,"date":"2026-11-19","hauler":1,"start":3,"timber":39.50,"gross":59.50,"ticket":"4107"},{"id":135,"date":"2026-11-19","hauler":3,"start":8,"timber":18.40,"gross":29.40,"ticket":"4108"},{"id":113,"date":"2026-11-20","hauler":2,"start":5,"timber":31.00,"gross":48.00,"ticket":"4109"},{"id":92,"date":"2026-11-22","hauler":1,"start":3,"timber":39.10,"gross":59.10,"ticket":"4110"},{"id":122,"date":"2026-11-22","hauler":2,"start":7,"timber":27.40,"gross":44.40,"ticket":"4111"},{"id":72,"date":"2026-11-23","hauler":0,"start":7,"timber":28.00,"gross":43.00,"ticket":"4112"},{"id":136,"date":"2026-11-23","hauler":3,"start":8,"timber":18.00,"gross":29.00,"ticket":"4113"},{"id":114,"date":"2026-11-24","hauler":2,"start":5,"timber":30.60,"gross":47.60,"ticket":"4114"},{"id":62,"date":"2026-11-25","hauler":0,"start":2,"timber":27.90,"gross":42.90,"ticket":"4115"},{"id":93,"date":"2026-11-25","hauler":1,"start":3,"timber":42.80,"gross":62.80,"ticket":"4116"},{"id":123,"date":"2026-11-27","hauler":2,"start":7,"timber":27.00,"gross":44.00,"ticket":"4117"},{"id":137,"date":"2026-11-27","hauler":3,"start":8,"timber":17.60,"gross":28.60,"ticket":"4118"},{"id":94,"date":"2026-11-28","hauler":1,"start":3,"timber":42.40,"gross":62.40,"ticket":"4119"},{"id":115,"date":"2026-11-28","hauler":2,"start":5,"timber":30.20,"gross":47.20,"ticket":"4120"},{"id":73,"date":"2026-11-30","hauler":0,"start":7,"timber":27.60,"gross":42.60,"ticket":"4121"},{"id":63,"date":"2026-12-01","hauler":0,"start":2,"timber":27.50,"gross":42.50,"ticket":"4122"},{"id":95,"date":"2026-12-01","hauler":1,"start":3,"timber":42.00,"gross":62.00,"ticket":"4123"},{"id":138,"date":"2026-12-01","hauler":3,"start":8,"timber":17.20,"gross":28.20,"ticket":"4124"},{"id":116,"date":"2026-12-02","hauler":2,"start":5,"timber":29.80,"gross":46.80,"ticket":"4125"},{"id":124,"date":"2026-12-02","hauler":2,"start":7,"timber":30.70,"gross":47.70,"ticket":"4126"},{"id":96,"date":"2026-12-04","hauler":1,"start":3,"timber":41.60,"gross":61.60,"ticket":"4127"},{"id":139,"date":"2026-12-05","hauler":3,"start":8,"timber":16.80,"gross":27.80,"ticket":"4128"},{"id":117,"date":"2026-12-06","hauler":2,"start":5,"timber":29.40,"gross":46.40,"ticket":"4129"},{"id":64,"date":"2026-12-07","hauler":0,"start":2,"timber":27.10,"gross":42.10,"ticket":"4130"},{"id":74,"date":"2026-12-07","hauler":0,"start":7,"timber":27.20,"gross":42.20,"ticket":"4131"},{"id":97,"date":"2026-12-07","hauler":1,"start":3,"timber":41.20,"gross":61.20,"ticket":"4132"},{"id":125,"date":"2026-12-07","hauler":2,"start":7,"timber":30.30,"gross":47.30,"ticket":"4133"},{"id":140,"date":"2026-12-09","hauler":3,"start":8,"timber":16.40,"gross":27.40,"ticket":"4134"},{"id":98,"date":"2026-12-10","hauler":1,"start":3,"timber":40.80,"gross":60.80,"ticket":"4135"},{"id":65,"date":"2026-12-13","hauler":0,"start":2,"timber":26.70,"gross":41.70,"ticket":"4136"},{"id":99,"date":"2026-12-13","hauler":1,"start":3,"timber":40.40,"gross":60.40,"ticket":"4137"},{"id":75,"date":"2026-12-14","hauler":0,"start":7,"timber":26.80,"gross":41.80,"ticket":"4138"},{"id":100,"date":"2026-12-16","hauler":1,"start":3,"timber":40.00,"gross":60.00,"ticket":"4139"},{"id":66,"date":"2026-12-19","hauler":0,"start":2,"timber":26.30,"gross":41.30,"ticket":"4140"},{"id":101,"date":"2026-12-19","hauler":1,"start":3,"timber":39.60,"gross":59.60,"ticket":"4141"},{"id":3364563695,"date":"2026-09-28","hauler":3,"start":8,"timber":17.00,"gross":28.00,"ticket":"5001","late_after":"2026-09-30"}],"payments":[{"id":307104688976,"date":"2027-01-05","hauler":0,"direction":"payment","amount":2069.24,"reference":""}],"closed_through":"2026-12-31","issues":[{"number":1,"hauler":0,"period_end":"2026-09-30","issued":"2027-03-01","due":"2027-03-31"},{"number":2,"hauler":1,"period_end":"2026-09-30","issued":"2027-03-01","due":"2027-03-31"},{"number":3,"hauler":2,"period_end":"2026-09-30","issued":"2027-03-01","due":"2027-03-31"},{"number":4,"hauler":0,"period_end":"2026-12-31","issued":"2027-03-01","due":"2027-03-31"},{"number":5,"hauler":1,"period_end":"2026-12-31","issued":"2027-03-01","due":"2027-03-31"},{"number":6,"hauler":2,"period_end":"2026-12-31","issued":"2027-03-01","due":"2027-03-31"},{"number":7,"hauler":3,"period_end":"2026-12-31","issued":"2027-03-01","due":"2027-03-31"}],"last_number":7,"later_lists":[{"period_end":"2026-12-31","payments":[{"id":307104688976,"date":"2027-01-05","hauler":0,"direction":"payment","amount":2069.24,"reference":""}]}]}