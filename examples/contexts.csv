context,type,drawn,after,description
101,layer,A,,topsoil
102,layer,B C,,plough soil
103,cut,1,,ditch
104,fill,F,,upper fill of the ditch
105,cut,2,106,rubbish pit
106,layer,,104,hearth seen only in plan
